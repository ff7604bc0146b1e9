// A table that's swapped for its copy while commands have it open.
import file_details
import io
import sim
import tasks
import server/scenarios { CommandResult, main_host, read_file_bytes, run_command, start_command }
import ../journaled_file { Access, JournaledFile }
import ../main { after, output, refusal, saved_pages, with_serial }

// Ways to give the name `live`, a link to `t`, to the table in `new`. Each keeps the old pages.
type Swap = pages | link | folder

fn Swap.old_pages(self) -> Path {
  match self {
    :pages => "aside"
    :link => "t/pages"
    :folder => "aside/pages"
  }
}

fn Swap.make(self) {
  main_host().run_function(() => match self {
    :pages => {
      file_details.make_hard_link("t/pages", "aside")
      io.rename("new/pages", "t/pages")
    }
    :link => {
      file_details.make_symlink("new", "next")
      io.rename("next", "live")
    }
    :folder => {
      io.rename("t", "aside")
      io.rename("new", "t")
    }
  })
}

// The table `live` has the serial 1, and `new` is its copy.
fn with_copy(scene: fn()) {
  with_serial(1, () => {
    main_host().run_function(() => file_details.make_symlink("t", "live"))
    _ = output("create new")
    _ = output("apply new", output("list live --serial"))
    scene()
  })
}

// Some would have nothing to write, or be refused, in the table that they waited for.
table Writer  | arguments: Str     | input: Str {
  correction  | "apply live"       | "add 44 New\n"
  empty       | "apply live"       | ""
  next        | "apply live"       | "serial 2\nadd 44 New\n"
  repeated    | "apply live"       | "serial 1\nadd 1 C1\nadd 2 C1\n"
  too_early   | "apply live"       | "serial 3\n"
  undo        | "undo live 1"      | ""
  move        | "move live C1 New" | ""
  futile_move | "move live X Y"    | ""
}

fn hold_table(access: Access, time: Duration) {
  main_host().run_function(() => {
    _file = JournaledFile.open("live", access)
    _ = tasks.sleep(time)
  })
}

fn swapped() -> CommandResult {
  refusal(2, "the table was swapped after this command opened it, so neither one was changed")
}

test "whatever they wait for, those who wait to change a table that's swapped change neither"
    with scenarios {
  writer = each(Writer.all)
  swap = each(Swap.all)
  holder = each(Access.all)
  with_copy(() => {
    before = (saved_pages(), read_file_bytes("new/pages") else panic("it has been copied"))
    (_, outcomes, _) = tasks.all(
      () => hold_table(holder, 3s),
      () => tasks.map_index(2, _ => after(1s, () => run_command(writer.arguments, writer.input))),
      () => after(2s, () => swap.make()),
    )

    expect outcomes == [swapped(), swapped()]
    main_host().run_function(() => {
      expect (io.read(swap.old_pages()), io.read("live/pages")) == before
      expect io.list_names("live") == ["pages"]
    })
  })
}

test "a batch that comes after a swap goes in, whoever is still waiting from before it"
    with scenarios {
  swap = each(Swap.all)
  with_copy(() => {
    (_, early, _, _) = tasks.all(
      () => hold_table(:walking, 4s),
      () => after(1s, () => run_command("apply live", "add 3 Early\n")),
      () => after(2s, () => swap.make()),
      () => after(3s, () => output("apply live", "add 4 Late\n")),
    )

    expect early == swapped() and output("lookup live 3 4") == "3\t-\t-\t1\n4\tLate\t4\t1\n"
  })
}

test "a batch that's still reading its input during a swap goes into the new table" with scenarios {
  swap = each(Swap.all)
  with_copy(() => {
    before = saved_pages()
    process = start_command("apply live")
    process.type_text("add 3 Slow\n")
    after(1s, () => swap.make())
    process.close_input()

    expect process.wait_for_exit(1s) == 0 and output("lookup live 3") == "3\tSlow\t3\t1\n"
    main_host().run_function(() => { expect io.read(swap.old_pages()) == before })
  })
}

test "wherever a swap falls, a reader doesn't take the new table's journal for the old one's"
    with scenarios {
  reader = each("lookup live 1", "status live", "list live")
  operation = each(1..=25)
  with_copy(() => {
    before = output(reader)
    main_host().edit_disk(disk => disk.syncs_before_failure = 2)
    expect run_command("apply new", "serial 2\nadd 1 New\n").exit_code == 4
    main_host().edit_disk(disk => disk.syncs_before_failure = none)

    (seen, paused) = sim.pause_at_file_operation(
      operation,
      1m,
      () => output(reader),
      _ => {
        Swap.pages.make()
        main_host().run_function(() => io.rename("new/journal", "t/journal"))
      },
    )

    expect seen == before or seen == output(reader)
    expect paused is none or operation < 25  // So no moment was left out.
  })
}
