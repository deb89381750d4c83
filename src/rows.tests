import ./samples { refusal }

expect refusal(["a: 1", "b: G"]) == "2:4: a gong mark can't be in a part of the pair"
expect refusal(["   .", "a: 1", "   ."]) == "2:4: this note has dots both above and below it"
expect refusal(["a: 1{"\u{305}".repeat(31)}"]) == "1:4: this sign has more than 30 overlines"
