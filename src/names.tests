import ./samples { only_section, refusal, timed_notes }
import ./score

test "dots that are letters don't begin a row, even with a colon after them" {
  music = "   _______\na: 1 2 1 2\n   o : . .\nb: 2   ."
  legend = "cycle=2\npair=a b\nnotes=1 2\nrest=.\nhigh=o\nlow=.\noverline=_"
  expect score.read("{music}\n{legend}") fails mistake.Mistake {
    place: some(Place { line: 3, .. }),
    ..,
  }
}

test "a part's name may have the legend's dots in it, if it has another letter too" {
  legend = "cycle=1\npair=polos oa\nnotes=1\nhigh=o"
  expect only_section(score.read("polos: 1\noa: 1\n{legend}")).parts().map(part => part.name)
    == ["polos", "oa"]
}

test "names that are nearly alike are refused without sections too, before a part comes out short" {
  expect timed_notes("2", ["a: 1", "b: . .", "A: 2"])
    .starts_with(`3:1: "A" differs from "a" on line 1`)
  expect refusal(["a: 1", "b: .", "GONG: G", "gong: G", "Gong: G"])
    .starts_with(`4:1: "gong" differs from "GONG" on line 3`)
}

const line_pieces: List<Text> = ["o", "T", ".", "'", ":", "=", " ", "\u{307}"]

test "no line of dots, overlines and stray punctuation adds a part or a sign" {
  legend = "cycle=1\npair=a b\nnotes=1\nrest=. o\nhigh=o\nlow=.\noverline=T"
  line = "{each(line_pieces)}{each(line_pieces)}{each(line_pieces)}{each(line_pieces)}"
  piece = score.read("a:1\n{line}\nb: 1\n{legend}") catch _ { return }
  expect only_section(piece).parts().map(part => (part.name, part.cells.size))
    == [("a", 1), ("b", 1)]
}
