// The mode, owner and group of the files that a change makes.
import file_details
import server/scenarios { main_host, read_file_bytes, run_command }
import ../main {
  Permissions, crowding, ends_before_kill, give_pages, output, table_files, with_serial, with_table,
}

fn permissions_of(name: Str) -> Permissions {
  found = main_host().run_function(() => file_details.metadata("t/{name}", follow: true))
    else panic("the file is missing")
  (found.mode, found.user, found.group)
}

test "a leftover journal has the permissions of the pages, whatever the umask" with scenarios {
  (mode, umask) = each((0o644, 0o077), (0o600, 0o022))
  with_table(() => {
    give_pages((mode, 0, 0))
    main_host().edit_disk(disk => {
      disk.default_umask = umask
      disk.free_bytes = 700
    })

    expect run_command("apply t", crowding).exit_code == 4
    expect permissions_of("journal") == (mode, 0, 0)
  })
}

// Who runs `apply`, and what that should make of the permissions of the pages. Each user's only
// group has the same number, and only root can give a file away.
table Sharing     | user: Int | pages: Permissions | journal: Permissions {
  public          | 0         | (0o644, 0, 0)      | (0o644, 0, 0)
  private         | 7         | (0o600, 7, 7)      | (0o600, 7, 7)
  by_root         | 0         | (0o640, 7, 8)      | (0o640, 7, 8)
  by_colleague    | 8         | (0o660, 7, 8)      | (0o660, 8, 8)
  by_anyone       | 9         | (0o666, 7, 8)      | (0o666, 9, 9)
  group_reads     | 7         | (0o640, 7, 8)      | (0o600, 7, 7)
  group_writes    | 7         | (0o664, 7, 8)      | (0o644, 7, 7)
  group_is_barred | 7         | (0o604, 7, 8)      | (0o600, 7, 7)
}

test "wherever `apply` is killed, its files are as open as the pages, whatever the umask"
    with scenarios {
  sharing = each(Sharing.all)
  umask = each(0, 0o077)
  with_table(() => {
    give_pages(sharing.pages)
    main_host().edit_disk(disk => {
      disk.default_umask = umask
      disk.user = sharing.user
      disk.group = sharing.user
    })

    var operation = 1, has_seen_journal = false
    while not ends_before_kill(operation, "add 2 C{operation}\n") {
      for name in table_files().filter(each_name => each_name != "pages") {
        found = permissions_of(name)
        is_unused = found.0 & 0o077 == 0 and read_file_bytes("t/{name}")?.size == 0
        expect found == sharing.journal or is_unused
        if name == "journal" { has_seen_journal = true }
      }

      _ = output("apply t")
      expect table_files() == ["pages"]
      operation += 1
    }

    expect has_seen_journal and permissions_of("pages") == sharing.pages
  })
}

test "wherever `undo` or `move` is killed, its journal is as private as the pages" with scenarios {
  command = each("undo t 1", "move t C1 New")
  with_serial(1, () => {
    give_pages((0o600, 7, 7))
    var operation = 1
    while read_file_bytes("t/journal") is none {
      expect not ends_before_kill(operation, "", command)
      expect table_files().all(name => permissions_of(name).0 == 0o600)
      operation += 1
    }

    expect permissions_of("journal") == (0o600, 7, 7)
  })
}
