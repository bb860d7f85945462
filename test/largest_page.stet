// Checks that the built server sends the fullest page of the suite to several machines at once.
import tasks
import ./support/built_server { add_build, maintainer, start, stop, suite_page, upload }

fn main() {
  (server, api) = (start(), maintainer())
  add_build(api, "v1", 9)
  files = List.filled_by(9, i => List.filled_by(1 << 20, at => u8((at + i) % 251)))
  for i, file in files { _ = upload(api, file, [i]) }

  _ = tasks.map_index(4, _ => {
    first = suite_page(api)
    last = suite_page(api, after: first)
    if first.added.size != 8 or not first.has_more { panic("the first page isn't full") }
    if (first.added + last.added).map(added => added.content) != files or last.has_more {
      panic("the suite wasn't sent whole")
    }
  })

  stop(server)
}
