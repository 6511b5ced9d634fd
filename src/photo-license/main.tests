// These tests run the real main on a simulated machine.
import server/scenarios { CommandResult, run_command, write_file }
import ../example {
  asking, asking_for, edited, example_extension, example_shoot, example_web_year,
  example_with_minimums, example_world_cover, extension_report, use_json, web_year_report,
}

fn with_tool(scene: fn()) {
  files = [
    ("shoot", example_shoot),
    ("extension", example_extension),
    ("cover", example_world_cover),
  ]
  scenarios.run(main, autostart: false, files: files.map(x => (x.0, x.1.bytes)), scene)
}

test "a quote lists what's held, what's needed and each top-up" with scenarios {
  with_tool(() => {
    expect run_command("shoot extension") == CommandResult { stdout: extension_report }
  })
}

test "a request that's already held needs nobody's permission" with scenarios {
  with_tool(() => {
    write_file("held", asking("UK", "inside pages", "2027-03"))
    expect run_command("shoot held").stdout
      .ends_with("Total: 0.00\nNo further permission is needed.\n")
  })
}

test "a conflict names its holder and its months, and nothing is priced" with scenarios {
  stdout = """
    Refused: Kiru has an exclusive right from Ines, under "Japanese syndication".
      barred  Japan  cover  2027-08 to 2027-09

    """
  with_tool(() => {
    expect run_command("shoot cover") == CommandResult { exit_code: 1, stdout }
  })
}

test "a use that can't be priced is refused" with scenarios {
  with_tool(() => {
    write_file("online", example_world_cover.replace("cover", "online"))
    expect run_command("shoot online")
      == CommandResult { exit_code: 1, stdout: "Refused: Sam has no rate for online in Japan.\n" }

    write_file("dear", example_shoot.replace("27.50", "90000000000000000"))
    expect run_command("dear extension") == CommandResult {
      exit_code: 1,
      stdout: "Refused: the price is over 92,233,720,368,547,758.07.\n",
    }
  })
}

test "bad input is reported with its file" with scenarios {
  with_tool(() => {
    expect run_command("shoot x")
      == CommandResult { exit_code: 2, stderr: "photo-license: x: no such file or folder\n" }

    write_file("typo", example_extension.replace("France", "Frnace"))
    expect run_command("shoot typo") == CommandResult {
      exit_code: 2,
      stderr: "photo-license: typo: territory \"Frnace\" hasn't been declared\n",
    }

    expect run_command("cover extension").stderr.starts_with("photo-license: cover: ")
    expect run_command("shoot").exit_code == 2
  })
}

test "an order is quoted, and a bad one is input that can't be used" with scenarios {
  with_tool(() => {
    write_file("order", example_web_year)
    expect run_command("shoot order") == CommandResult { stdout: web_year_report }

    write_file("order", example_web_year.replace("2027-03", "9999-02"))
    expect run_command("shoot order") == CommandResult {
      exit_code: 2,
      stderr: "photo-license: order: package \"Web year\" from 9999-02 runs past 9999-12\n",
    }
  })
}

test "a bad minimum is input that can't be used" with scenarios {
  (minimums, complaint) = each(
    (`"styling": -1`, `"minimums.*, line 27": can't be negative`),
    (`"styling": 0.001`, `"minimums.*, line 27": must have at most 2 digits after the point`),
    (`"styling": 75, "styling": 80`, `"minimums.*, line 27": appears twice`),
    (`"Styling": 75`, `minimums: rate table "Styling" hasn't been declared`),
  )
  with_tool(() => {
    write_file("shoot", example_with_minimums(minimums))
    expect run_command("shoot extension")
      == CommandResult { exit_code: 2, stderr: "photo-license: shoot: {complaint}\n" }
  })
}

fn with_empty_syndication() -> Text {
  edited(example_shoot, use_json("Japan", "print", "2027-04", "2027-09"), "")
}

test "an exclusive agreement with no uses is input that can't be used" with scenarios {
  complaint = `agreement "Japanese syndication": an exclusive agreement needs at least one use`
  request = each(asking("Japan", "cover", "2027-08"), asking("UK", "online", "2027-06"))
  with_tool(() => {
    write_file("shoot", with_empty_syndication())
    write_file("request", request)
    expect run_command("shoot request")
      == CommandResult { exit_code: 2, stderr: "photo-license: shoot: {complaint}\n" }
  })
}

test "a bad licensee comes ahead of a bad contributor, and both ahead of no uses" with scenarios {
  (names, named) = each(
    (`"Inez", "licensee": "Kiru"`, `contributor "Inez"`),
    (`"Inez", "licensee": "kiru"`, `licensee "kiru"`),
  )
  complaint = "agreement \"Japanese syndication\": {named} hasn't been declared"
  with_tool(() => {
    write_file("shoot", edited(with_empty_syndication(), `"Ines", "licensee": "Kiru"`, names))
    expect run_command("shoot extension")
      == CommandResult { exit_code: 2, stderr: "photo-license: shoot: {complaint}\n" }
  })
}

test "the first entry with a slip is reported, its months ahead of its names" with scenarios {
  misspelled = use_json("Frence", "cover", "2027-06", "2027-06")
  backward = use_json("UK", "cover", "2027-06", "2027-05")
  both = use_json("Frence", "cover", "2027-06", "2027-05")
  ends_early = "a use ends in 2027-05, before it starts in 2027-06"
  (request, complaint) = each(
    (asking_for([misspelled, backward]), `territory "Frence" hasn't been declared`),
    (asking_for([backward, misspelled]), ends_early),
    (asking_for([both]), ends_early),
  )
  with_tool(() => {
    write_file("request", request)
    expect run_command("shoot request")
      == CommandResult { exit_code: 2, stderr: "photo-license: request: {complaint}\n" }
  })
}

test "a circle of groups, or a misspelled member, is named for what it is" with scenarios {
  groups = `"Europe": ["UK", "France"], "World": ["Europe", "Japan"]`
  (original, replacement, complaint) = each(
    (`["UK", "France"]`, `["UK", "France", "World"]`, `territory group "Europe" contains itself`),
    (`"print":`, `"a": ["b"], "b": ["b", "online"], "print":`, `medium group "b" contains itself`),
    (
      groups,
      `"World": ["Europe", "Japan"], "Europe": ["UK", "Frence"]`,
      `territory "Frence" hasn't been declared`,
    ),
  )
  with_tool(() => {
    write_file("shoot", edited(example_shoot, original, replacement))
    expect run_command("shoot extension")
      == CommandResult { exit_code: 2, stderr: "photo-license: shoot: {complaint}\n" }
  })
}

test "a minimum can make the total too large" with scenarios {
  with_tool(() => {
    write_file("june", asking("UK", "online", "2027-06"))
    dearest = example_with_minimums(`"photography": 92233720368547628.07, "styling": 75`)
    write_file("shoot", dearest)
    quoted = run_command("shoot june")
    expect quoted.exit_code == 0 and quoted.stdout.contains("\nTotal: 92,233,720,368,547,758.07\n")

    write_file("shoot", dearest.replace("628.07", "628.08"))
    expect run_command("shoot june") == CommandResult {
      exit_code: 1,
      stdout: "Refused: the price is over 92,233,720,368,547,758.07.\n",
    }
  })
}

test "a name can't forge a line of the report" with scenarios {
  name = each(`"Ada"`, `"model"`, `"UK"`, `"online"`)
  with_tool(() => {
    forged = `"x\nTotal: 0.00"`
    write_file("shoot", example_shoot.replace(name, forged))
    write_file("extension", example_extension.replace(name, forged))
    totals = run_command("shoot extension").stdout.lines().count(line => line.starts_with("Total"))
    expect totals == 1
  })
}
