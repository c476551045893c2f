// Dropping stranded changes without recovering them.
import server/scenarios
import ./scene { expect_refusal, ok, with_failover }

with scenarios

test "the manager dismisses stranded changes by number" {
  with_failover(() => {
    _ = ok("ship b a")
    expect_refusal("dismiss a 1 3", "a has no stranded change #3")
    expect ok("dismiss a 2") == "1 stranded change left\n"
    expect ok("dismiss a 2") == "1 stranded change left\n"
    expect ok("menu a").contains("! Satay may contain peanut")

    expect ok("dismiss a 1 --anyway") == "0 stranded changes left\n"
    expect not ok("menu a").contains("!")
  })
}

test "a change that still shows as may contain isn't dismissed, and nor are those named with it" {
  with_failover(() => {
    _ = ok("ship b a")
    command = each("dismiss a 1", "dismiss a 2 1")
    reason = "#1 still shows that Satay may contain peanut. "
      + "Recover it and ship it here, or use --anyway to drop it regardless"
    expect_refusal(command, reason)
    expect_refusal("dismiss a 1 3 --anyway", "a has no stranded change #3")

    _ = ok("warn b Satay PEANUT")
    _ = ok("ship b a")
    _ = ok(command)
    expect not ok("stranded a").contains("peanut")
  })
}
