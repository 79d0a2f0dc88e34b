// Which options the command refuses.
import server/scenarios { run_command }
import /src/main { usual, with_tool }

test "a limit that's missing or impossible is refused" with scenarios {
  (options, message) = each(
    ("--max-delay 1s --max-airtime 25", "--interval"),
    ("--interval 0s --max-delay 1s --max-airtime 25", "must be more than 0"),
    ("--interval 1s --max-delay=-1s --max-airtime 25", "--max-delay"),
    ("--interval 1s --max-delay 1s --max-airtime=-1", "can't be negative"),
    ("--interval 1s --max-delay 1s --max-airtime 33.335", "--max-airtime"),
    ("{usual} --withhold 0", "must be from 1 to 99"),
    ("{usual} --withhold 100", "must be from 1 to 99"),
    ("{usual} --max-loss 100.01", "--max-loss: must be from 0 to 100"),
    ("{usual} --max-loss=-0.01", "--max-loss: must be from 0 to 100"),
    ("{usual} --max-loss 33.335", "--max-loss has to be a number with at most 2 decimal places"),
    ("{usual} --max-loss 50%", "--max-loss has to be a number"),
    ("{usual} --top 0", "must be at least 1"),
  )
  with_tool(() => {
    run = run_command("short.log {options}")
    expect run.exit_code == 2 and run.stdout == "" and run.stderr.contains(message)
  })
}

test "a time that isn't a whole number of microseconds is refused" with scenarios {
  (times, option) = each(
    ("--interval 7.8125ms --max-delay 1s", "--interval"),
    ("--interval 1ms --max-delay 7.8125ms", "--max-delay"),
  )
  with_tool(() => {
    run = run_command("{times} --max-airtime 25", input: "..x.....\n")
    expect run.exit_code == 2 and run.stdout == ""
    expect run.stderr.contains("{option} has to be a length of time")

    rounded = times.replace("7.8125ms", "7.812ms")
    expect run_command("{rounded} --max-airtime 25", input: "..x.....\n").exit_code == 0
  })
}
