// What the report says, and when it gives an estimate.
import random
import server/scenarios { CommandResult, run_command, write_file }
import ../samples { as_csv, header, sample_farms, scramble_harvests }
import ./command { with_farms }
import ./surveys { small_report, small_survey }

test "a whole report" with scenarios {
  with_farms(small_survey, () => {
    expect run_command("farms.csv") == CommandResult { stdout: small_report }
  })
}

test "the chosen standard decides whether there's an estimate" with scenarios {
  // The means are now 0.07 standard deviations apart, and the variances 1.17 times.
  with_farms(small_survey.replace("10,14,330", "10,16,330"), () => {
    expect run_command("farms.csv").exit_code == 0
    strict = run_command("farms.csv {each("--max-difference 0.05", "--max-variance-ratio 1.1")}")
    expect strict.exit_code == 1
    expect strict.stdout.contains(
      "don't meet it.\n\nDifference in later_harvest\n  No estimate: the groups"
    )
  })
}

test "with no pairs there's no estimate" with scenarios {
  (text, options) = each((header[..], ""), (small_survey[..], " --max-distance 0.1"))
  with_farms(text, () => {
    result = run_command("farms.csv{options}")
    expect result.exit_code == 1 and result.stdout.contains("Matched 0 of")
    expect result.stdout.ends_with("it needs harvested pairs with two different outside farms.\n")
  })
}

test "the balance can be checked before there are any harvests" with scenarios {
  with_farms(small_survey.replace("later_harvest", "notes"), () => {
    result = run_command("farms.csv")
    expect result.exit_code == 0 and result.stdout.contains("Ignored columns: notes\n")
    expect result.stdout.ends_with("meet it.\n\nThere is no later_harvest column to compare.\n")
  })
}

test "a withheld report gives away nothing about the harvests" (seed: Int) with scenarios {
  var rng = random.new(seed)
  var sample = sample_farms(edit rng, 60)
  with_farms(as_csv(sample), () => {
    first = run_command("farms.csv")
    scramble_harvests(edit rng, edit sample)
    if first.stdout.contains("don't meet it") {
      write_file("farms.csv", as_csv(sample))
      expect first.exit_code == 1 and run_command("farms.csv") == first
    }
  })
}

test "blank harvests are reported" with scenarios {
  with_farms(small_survey.replace("1,340", "1,").replace("13,370", "13,NA"), () => {
    result = run_command("farms.csv")
    expect result.exit_code == 1
    expect result.stdout.contains(
      "Left out for a blank harvest: 2 pairs.\n  No estimate: the pairs that remain are too different."
    )

    expect run_command("farms.csv --max-difference 0.2").stdout.contains(
      "Left out for a blank harvest: 2 pairs.\n  Over 2 pairs, enrolled farms averaged 325.00"
    )
  })
}

test "a harvest that just repeats an earlier yield shows no effect" with scenarios {
  var rng = random.new(1)
  lines = List.filled_by(200, farm => {
    amount = 300 + rng.below(300)
    "{farm},East,{farm < 40},{amount},10,{1 + rng.below(3)},{amount}\n"
  })

  with_farms(header + lines.join(""), () => {
    printed = run_command("farms.csv").stdout
    expect printed.contains("Estimated difference: 0.0000000 (standard error 0.0000000)\n")
    expect printed.contains("interval: 0.0000000 to 0.0000000\n")
  })
}

test "the average harvests are shown even if they don't differ" with scenarios {
  with_farms(header + "a,E,1,1,1,1,.25\nb,E,1,1,1,2,.45\no,E,0,1,1,1,.25\np,E,0,1,1,2,.45", () => {
    expect run_command("farms.csv").stdout.contains("enrolled farms averaged 0.35")
  })
}

test "one long id doesn't widen every row of the report" with scenarios {
  long = "x".repeat(2000)
  ids = List.filled_by(100, farm => "f{farm}") + [long]
  with_farms(header + ids.map(id => "{id},East,yes,1,1,1,1\n").join(""), () => {
    printed = run_command("farms.csv").stdout
    expect printed.size < 10_000 and printed.contains("  {long}  East  its district has no")
  })
}
