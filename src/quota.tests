// These tests use up a site's quota, which is 1 MiB, on the real main.
import server/scenarios
import ./requests { delete, post, reply_to, revise }
import ./scenes { changed, is_error, read_thread, send, with_server }

with scenarios

test "a site is told when its quota is used up" {
  with_server(() => {
    body = "x".repeat(32_768)
    for i in 0..30 { expect send("ann", post("ann/{i}", body)) == changed }
    expect is_error(send("ann", post("ann/30", body)), "over_quota")

    expect send("ann", delete("ann/0")) == changed
    expect send("ann", post("ann/30", body)) == changed
  })
}

test "a site at its quota can delete comments that haven't arrived, up to a quarter past it" {
  with_server(() => {
    // Each of these counts for 4 KiB, so 256 of them fill the quota exactly.
    expect send("blog", post("blog/q")) == changed
    for i in 0..256 {
      expect send("ann", reply_to("blog/q", "ann/{i}", "x".repeat(2_047)).replace("Pat", "P"))
        == changed
    }

    expect send("ann", delete("ann/late")) == changed
    expect send("ann", reply_to("blog/q", "ann/late")) == changed
    lines = read_thread("blog/q")
    expect lines[0] == `{"type":"thread","entries":257}` and lines.size == 258
    expect not lines.any(line => line.contains("ann/late"))

    for i in 0..127 { expect send("ann", delete("ann/late-{i}")) == changed }

    expect is_error(send("ann", delete("ann/last")), "over_quota")
    expect is_error(send("ann", reply_to("blog/q", "ann/new")), "over_quota")

    // The room that this frees is past the quota, so only a deletion may use it.
    expect send("ann", delete("ann/0")) == changed
    expect is_error(send("ann", reply_to("blog/q", "ann/new")), "over_quota")
    expect is_error(send("ann", revise("ann/1", 1, "x")), "over_quota")
    expect send("ann", delete("ann/last")) == changed
  })
}
