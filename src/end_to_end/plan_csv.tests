// Examples of what `plan --csv` prints.
import server/scenarios { CommandResult, write_file }
import ../main { passes, refusal, with_tool }
import ../messages { provisional_warning }
import ../samples { header, ranked_header }

test "--csv prints the planned contacts in input order, and the summary apart" with scenarios {
  first = """
    Priority,station,antenna,satellite,start,end,notes
    2,Kiruna,North,\"AQUA, \"\"B\"\"\",2026-06-27 23:55:00,2026-06-28T00:10:00,routine
    01,Kiruna,North,\"TERRA\",2026-06-28T00:05:00,2026-06-28T00:15:00.50,

    """
  second = """
    station,antenna,satellite,start,end
    Goldstone,North,AURA,2161296400,2161296700
    Goldstone,North,SMOS,2161296900,2161297500

    """
  stdout = """
    station,antenna,satellite,start,end,priority
    Kiruna,North,\"AQUA, \"\"B\"\"\",2026-06-27T23:55:00,2026-06-28T00:03:00 (provisional),2
    Kiruna,North,TERRA,2026-06-28T00:05:00 (provisional),2026-06-28T00:15:00.5 (provisional),1
    Goldstone,North,SMOS,2161297058,2161297500,

    """
  stderr = "4 contacts, 1 kept, 2 trimmed, 1 dropped.\n{provisional_warning}\n"
  with_tool(() => {
    write_file("a", first)
    write_file("b", second)
    expect passes("plan a b --csv") == CommandResult { exit_code: 1, stdout, stderr }

    write_file("planned", stdout)
    expect passes("check planned").exit_code == 0
  })
}

test "--csv prints just a header for no contacts, and nothing for bad input" with scenarios {
  with_tool(() => {
    write_file("a", header)
    expect passes("plan a --csv") == CommandResult {
      stdout: ranked_header,
      stderr: "0 contacts, 0 kept, 0 trimmed, 0 dropped.\n",
    }

    expect passes("plan a b --csv") == refusal(["b: no such file or folder"])
  })
}

test "--csv quotes a name only for a comma or a quote, and reads back the same" with scenarios {
  (name, cell) = each(
    ("a,b", `"a,b"`),
    (`"`, `""""`),
    (`a""b,`, `"a""""b,"`),
    ("=A1;'på'", "=A1;'på'"),
    ("\u{feff}a", "\u{feff}a"),
  )

  times = "2016-12-31T23:59:60.000000000+1/3ns,2017-01-01T00:00:00.5"
  planned = "{ranked_header}{cell},{cell},{cell},{times},7\n"
  with_tool(() => {
    write_file("network", "scale u civil\nstation {name} scale u\nantenna {name} turnaround 0s\n")
    write_file("a", planned)
    expect passes("plan a --csv")
      == CommandResult { stdout: planned, stderr: "1 contact, 1 kept, 0 trimmed, 0 dropped.\n" }
    expect passes("check a").exit_code == 0
  })
}
