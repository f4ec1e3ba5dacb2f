// Draws a thread or a branch on one line, for the tests to compare.
import ./protocol { Response }

// Writes a > for each level, and a placeholder in brackets, as in "blog/p >[ann/1] >>bob/1".
// `with_times` adds each one's time of day, as in "blog/p@09:00".
pub fn draw(lines: [Response], with_times: Bool = false) -> Text {
  drawn = lines.map(line => {
    (label, depth, published) = match line {
      :comment(it) => ("{it.id}", it.depth, it.published)
      :placeholder(it) => ("[{it.id}]", it.depth, it.published)
      else => panic("that isn't an entry")
    }

    time: Text = if with_times { "@{"{published}"[11..16]}" } else { "" }
    "{">".repeat(depth)}{label}{time}"
  })

  drawn.join(" ")
}
