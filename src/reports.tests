import server/scenarios { CommandResult }
import ./main { run_dood }
import ./rules_file
import ./samples { lisbon_rules, lisbon_schedule, sample_rules, sample_schedule }
import ./schedule_file

test "a comparison lists both schedules' clashes, and fails only if one remains" with scenarios {
  busy = "{sample_rules}unavailable | 3 | 2027-05-03"
  (plan, revised) = (sample_schedule, sample_schedule + ", 3")
  clash = "  3 Cy: work on Mon 2027-05-03, but unavailable\n"

  made = run_dood(busy, plan, revised)
  expect made.exit_code == 1
  expect made.stdout.starts_with("Must be told: 3 Cy\n")
  expect made.stdout.ends_with("Clashes before: none.\n\nClashes now: 1\n{clash}")

  cleared = run_dood(busy, revised, plan)
  expect cleared.exit_code == 0
  expect cleared.stdout.ends_with("Clashes before: 1\n{clash}\nClashes now: none.\n")

  expect run_dood(busy, revised, revised) == CommandResult {
    exit_code: 1,
    stdout: "Nobody needs to be told.\n\nClashes before: 1\n{clash}\nClashes now: 1\n{clash}",
  }
}

test "damaged prices are refused or charged, and never panic" (position: u16, new_char: Char?) {
  damage = if new_char is some(char) { "{char}" } else { "" }
  at = Int(position) % lisbon_rules.size
  damaged = "{lisbon_rules[..at]}{damage}{lisbon_rules[at + 1..]}"
  production = rules_file.parse(damaged) catch _ { return }
  plan = schedule_file.parse(lisbon_schedule, production) catch _ { return }
  report = of_schedule(:cost, plan, production) catch mistake {
    expect mistake.message.starts_with("there's no ")
    return
  }

  expect report.text.contains("Clashes")
}

test "damaged input is refused or read, and never panics" (
  position: u16,
  new_char: Char?,
  in_rules: Bool,
) {
  sound_rules = sample_rules + """
    keep | 1
    own gap | 2 | 4 | calendar days
    unavailable | 2 | 2027-04-30..2027-05-03 | wedding
    """
  damage = if new_char is some(char) { "{char}" } else { "" }
  sound = if in_rules { sound_rules[..] } else { sample_schedule[..] }
  at = Int(position) % sound.size
  damaged = "{sound[..at]}{damage}{sound[at + 1..]}"

  production = rules_file.parse(if in_rules { damaged[..] } else { sound_rules[..] }) catch _ {
    return
  }

  plan = schedule_file.parse(sample_schedule, production) catch _ { return }
  revised = schedule_file.parse(
    if in_rules { sample_schedule[..] } else { damaged[..] },
    production,
  ) catch _ {
    return
  }

  expect of_schedule(:days, revised, production).text.contains("Clashes")
  expect of_reshuffle(:days, plan, revised, production).text.contains("Clashes now")
}
