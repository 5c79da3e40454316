// Examples of what `check` prints.
import server/scenarios { CommandResult, write_file }
import ../main { passes, with_tool }
import ../samples { header }

const sample_sheets: [u8] = embed "../../examples/sheets.txt"

test "check prints the sample's sheets, and exits with 1 for its conflicts" with scenarios {
  with_tool(() => {
    write_file("contacts", samples.contacts_file)
    expect passes("check contacts")
      == CommandResult { exit_code: 1, stdout: sample_sheets.utf8_lossy() }
  })
}

test "files that are each clear may conflict with one another" with scenarios {
  with_tool(() => {
    write_file("a", "{header}Canberra,North,AQUA,1930:0,1930:18\n")
    write_file("b", "{header}Kiruna,North,TERRA,2016-12-31T23:59:60,2017-01-01T00:05:00\n")
    expect passes("check {each("a", "b")}").exit_code == 0
    both = passes("check a b")
    expect both.exit_code == 1
    expect both.stdout.ends_with("\n2 contacts, 1 overlap, 0 short turnarounds.\n")
  })
}
