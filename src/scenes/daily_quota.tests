// What one address may start and add in a day. test/daily_quota.py has the largest cases.
import server/scenarios
import ../main { send, start_hat, with_server }

with scenarios

test "one address can start only so many patterns in a day" {
  with_server(() => {
    for _ in 0..200 { expect send("ann", "new S Hat").starts_with("OK") }
    expect send("again", "new S Hat") == "BYE This address has started too many patterns today."
  })
}

// Takes instructions from the day's quota, with rows that it deletes again.
fn spend_quota(count: Int) {
  _ = send("spender", "new S Swatch\npiece Square\ncast on 1")
  var left = count - 1
  while left > 0 {
    size = min(left, 2_500)
    expect send("spender", "row k{",k0".repeat(size - 2)}\ndelete 2").count("OK ") == 2
    left -= size
  }
}

const quota_spent = "BYE This address has added too many instructions today."

test "a size isn't added if the notes that it lengthens would pass the day's quota" {
  set_time_limit(120s)
  with_server(() => {
    spend_quota(150_000 - 6)
    key = start_hat("ann")
    note = "note \{a/{"x".repeat(196)}}"
    expect send("ann", "piece Brim\n{note}\n{note}").count("OK ") == 3
    expect send("ann", "add size L after M") == "OK The sizes are S/M/L."
    expect send("ann", "add size XL after M") == "OK The sizes are S/M/XL/L."

    // Each note has 594 bytes, and the quota is spent. Three more entries of "/a" still fit.
    for size in 1..=3 {
      expect send("ann", "add size S{size} before S").starts_with("OK ")
    }

    expect send("ann", "add size S4 before S\nlist") == quota_spent
    expect send("again", "open {key}").ends_with("OK Hat, in sizes S1/S2/S3/S/M/XL/L.")

    // Going down to 206 bytes earns nothing back.
    expect send("again", "drop size XL\ndrop size L").count("OK ") == 2
    expect send("again", "add size L after M") == quota_spent
  })
}
