// No text makes the program panic or hang, however little sense it makes.
import tasks
import ./edition
import ./helpers { scraps }
import ./report

fn read_and_report(text: Str) {
  _ = tasks.isolated(limits: tasks.Limits { cpu: :total(1s), memory: 1 << 28 }, () => {
    report.of(edition.read("test", text).inscriptions, none, with_totals: true).size
  })
}

test "no jumble of marks makes the program panic or hang" (choices: List<u8>) {
  read_and_report(choices.map(choice => scraps[Int(choice) % scraps.size]).join(""))
}

test "no text of any characters makes the program panic or hang" (text: Text) {
  read_and_report(text)
}

test "no short row makes the program panic, in or out of brackets" {
  for first in scraps {
    for second in scraps {
      for third in scraps {
        row = "{first}{second}{third}"
        found = edition.read("test", "#\n{row}\n#\n[{row}]\na\n#\na{row}a")
        expect found.inscriptions.size + found.problems.size >= 3
        _ = report.of(found.inscriptions, none, with_totals: true)
      }
    }
  }
}
