// No file is counted twice, under any name.
import file_details
import io
import sim
import server/scenarios { main_host, run_command, write_file }
import ../main { long_trace, paced, refusal, with_tool }

// The file `f1` has one request, `f2` has two, and so on. So a section's count says which it was.
type FileNumber = Int where 1 <= it <= 3

fn path_of(number: FileNumber) -> Path {
  match number {
    1 => "f1"
    2 => "f2"
    3 => "f3"
  }
}

// The file that a name leads to, if any, before and after a change.
data Link { before: FileNumber?, after: FileNumber?, is_hard: Bool }
type LinkIndex = Int where 0 <= it <= 2
type LinkIndexes = List<LinkIndex> where 2 <= it.size <= 4

fn set_links(links: [Link], target: fn(Link) -> FileNumber?) {
  main_host().run_function(() => {
    for index, link in links {
      io.remove("link{index}")
      number = target(link) else continue
      if link.is_hard {
        file_details.make_hard_link(path_of(number), "link{index}")
      } else {
        file_details.make_symlink(path_of(number), "link{index}")
      }
    }
  })
}

// Whether a name is ever missing, or leads to a file that another does, at any time.
fn has_bad_name(links: [Link]) -> Bool {
  links.any(link => link.before is none or link.after is none) or [1, 2, 3].any(number => {
    links.count(link => link.before == number or link.after == number) > 1
  })
}

test "a file can't be pooled twice, but two workers may have equal traces" with scenarios {
  with_tool(() => {
    expect run_command("paced unpaced ./paced")
      == refusal(2, "./paced: this file was already given, as paced")
    write_file("twin", paced)
    expect run_command("paced twin").stdout.contains("18 requests sent")
  })
}

test "no file is counted twice, whenever and however its names change" (
  links: [Link; 3],
  given: LinkIndexes,
) with scenarios {
  arguments = given.map(index => "link{index}").join(" ")
  with_tool(() => {
    for number in 1..=3 { write_file("f{number}", long_trace(number)) }
    var operation = 1
    loop {
      set_links(links, link => link.before)
      (result, change) = sim.pause_at_file_operation(
        operation,
        1m,
        () => run_command(arguments),
        _ => set_links(links, link => link.after),
      )

      if result.exit_code == 0 {
        counts =
          result.stdout.lines().filter(line => line.ends_with(" sent."))[1..].map(line => "{line}")
        expect counts.size == given.size and Set.of(counts).size == given.size
      } else {
        expect result.exit_code == 2 and result.stdout == ""
        expect has_bad_name(given.map(index => links[index]))
      }

      if change is none { break }
      operation += 1
    }
  })
}
