import sim
import ./dossiers { Competition, Player, Section }
import ./samples { sample_dossier }
import ./squads { Squad }

// Unicode's White_Space, Cc and Default_Ignorable_Code_Point, as the first and last of each range.
const unseen: List<(Int, Int)> = [
  (0x00, 0x20),
  (0x7f, 0xa0),
  (0xad, 0xad),
  (0x34f, 0x34f),
  (0x61c, 0x61c),
  (0x115f, 0x1160),
  (0x1680, 0x1680),
  (0x17b4, 0x17b5),
  (0x180b, 0x180f),
  (0x2000, 0x200f),
  (0x2028, 0x202f),
  (0x205f, 0x206f),
  (0x3000, 0x3000),
  (0x3164, 0x3164),
  (0xfe00, 0xfe0f),
  (0xfeff, 0xfeff),
  (0xffa0, 0xffa0),
  (0xfff0, 0xfff8),
  (0x1bca0, 0x1bca3),
  (0x1d173, 0x1d17a),
  (0xe0000, 0xe0fff),
]

test "every character is visible but for spaces, controls and those that are ignorable" {
  for code in 0..=0x10_ffff {
    c = Char.of(u32(code)) else continue
    expect is_visible(c) == not unseen.any(((first, last)) => first <= code <= last)
  }
}

// Each row has the ways to type one character. The last is a Cyrillic letter that looks like e.
const spellings: List<List<Text>> = [
  ["e", "E"],
  ["é", "É", "e\u{301}", "E\u{301}"],
  ["-"],
  ["\u{435}", "\u{415}"],
]

fn drawn_padding() -> Text {
  Text.from_chars(List.filled_by(Sim.below(3), _ => {
    (first, last) = sim.one_of(unseen)
    Char.of(u32(first + Sim.below(last - first + 1))) else panic("it's not a surrogate")
  }))
}

// One way to type these rows of `spellings`. Padding may even come between a letter and its accent.
fn drawn_name(rows: [Int]) -> Text {
  var name = drawn_padding()
  for c in rows.map(row => sim.one_of(spellings[row])).join("").chars {
    name.add("{c}{drawn_padding()}")
  }

  name
}

// What's said of the sample once these names are declared too.
fn answer_with(section: Section, names: [Text]) -> Text {
  var dossier = sample_dossier()
  for name in names {
    match section {
      :players => dossier.players.push(Player { ..dossier.players[0], name })
      :clubs => dossier.associations.get_or_insert("Spain", []).push(name)
      :associations => dossier.associations[name] = []
      :competitions => dossier.competitions.push(Competition { ..dossier.competitions[0], name })
    }
  }

  _ = Squad.new(dossier) catch problem { return "{problem}" }
  "accepted"
}

// The parameter only makes this run many times.
test "only a name's visible characters tell it apart, and it needs one" (_run: Int) {
  rows = List.filled_by(Sim.below(4), _ => Sim.below(spellings.size))
  other_rows = rows.map(row => if Sim.below(3) == 0 { Sim.below(spellings.size) } else { row })

  // A Map can't hold the very same text twice.
  first = drawn_name(rows)
  var second = drawn_name(other_rows)
  if second == first { second.add(" ") }

  for section in Section.all {
    expected = if rows.is_empty() {
      "one of the {section.name} has a blank name"
    } else if rows == other_rows {
      "{second} is declared twice"
    } else {
      "accepted"
    }

    expect answer_with(section, [first, second]) == expected
  }
}
