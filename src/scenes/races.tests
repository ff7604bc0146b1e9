// Commands that run at the same time.
import tasks
import server/scenarios { check_concurrent, run_command }
import ../main {
  blocks, crowding, numbered_state, output, state, thinning, with_serial, with_spread_carrier,
  with_table,
}

table Racer       | arguments: Str                  | input: Str {
  crowd           | "apply t"                       | crowding
  thin            | "apply t"                       | thinning
  lookup          | "lookup t 14155550100 149 4420" | ""
  check           | "check t"                       | ""
  next            | "apply t"                       | "serial 3\nadd 1 Next\n"
  rival           | "apply t"                       | "serial 3\nadd 2 Rival\n"
  repaired        | "apply t"                       | "serial 2\nadd 2 Repaired\n"
  correction      | "apply t"                       | "add 1 C2\n"
  undo            | "undo t 2"                      | ""
  status          | "status t"                      | ""
  move            | "move t Area New"               | ""
  other_move      | "move t Area Ported"            | ""
  onward_move     | "move t New Country"            | ""
  area_correction | "apply t"                       | "add 2 Ported\nadd 5 Area\n"
  area_lookup     | "lookup t 2 44207946000"        | ""
}

fn race(first: Racer, second: Racer, reads: [Text]) {
  check_concurrent(
    first.arguments,
    second.arguments,
    reads,
    first_input: first.input,
    second_input: second.input,
  )
}

test "two commands at once act as if one ran after the other" with scenarios {
  racers: List<Racer> = [:crowd, :thin, :lookup, :check]
  with_table(() => race(each(racers), each(racers), state))
}

test "two numbered commands at once act as if one ran after the other" with scenarios {
  set_time_limit(120s)
  racers: List<Racer> = [:next, :rival, :repaired, :correction, :undo, :status]
  with_serial(2, () => race(each(racers), each(racers), numbered_state))
}

test "a move and another command at once act as if one ran after the other" with scenarios {
  set_time_limit(120s)
  rivals: List<Racer> = [:move, :other_move, :onward_move, :area_correction, :undo, :area_lookup]
  with_spread_carrier(() => race(:move, each(rivals), numbered_state))
}

test "three batches at once are all kept" with scenarios {
  with_table(() => {
    _ = simulate(only: [], () => tasks.map_index(3, i => output("apply t", "add 555{i} C{i}\n")))
    expect output("list t") == "{blocks}add 5550 C0\nadd 5551 C1\nadd 5552 C2\n"
    expect output("check t").starts_with("ok: 6 prefixes")
  })
}

test "of the numbered batches that are sent at once, none goes in twice or out of order"
    with scenarios {
  serials = [2, 3, 2, 2]
  carriers = ["A", "B", "A", "C"]
  with_table(() => {
    _ = output("apply t", "serial 1\n")
    outcomes = simulate(only: [], () => tasks.map_index(4, i => {
      run_command("apply t", "serial {serials[i]}\nadd 5 {carriers[i]}\n")
    }))

    // Batch 2 adds the prefix, and batch 3 can only move it.
    printed = outcomes.map(outcome => copy outcome.stdout)
    winner = printed.find("1 added, 0 moved, 0 removed, 0 unchanged\n") else panic("one goes in")
    has_third = printed[1] == "0 added, 1 moved, 0 removed, 0 unchanged\n"
    expect serials[winner] == 2
    for i, outcome in outcomes {
      if i == winner or (i == 1 and has_third) { continue }

      is_twin = carriers[i] == carriers[winner]
      is_repeat = is_twin and outcome.stdout == "serial 2 is already applied\n"
      expect is_repeat or (outcome.exit_code == 1 and (has_third or not is_twin))
    }

    expect output("list t") == "{blocks}add 5 {carriers[if has_third { 1 } else { winner }]}\n"
  })
}
