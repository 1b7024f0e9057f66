import system { FakeLog, FakeStdout }

test "the ring is broken once, and every tray is delivered" {
  var stdout = FakeStdout.new()
  code = with Console = edit stdout, Log = FakeLog.new() { main() }
  expect code == 0
  expect stdout.out.utf8_lossy().lines() == [
    " 17  Soup waits for Salad",
    " 17  Salad waits for Pasta",
    " 17  Pasta waits for Cake",
    " 17  Cake waits for Soup",
    " 17  RING of Cake, Soup, Salad, Pasta: Cake backs off",
    " 23  Cake is clear of Soup after 6 ticks",
    " 25  Pasta is clear of Cake after 8 ticks",
    " 28  Cake waits for Pasta",
    " 33  Soup waits for Pasta",
    " 51  Salad is clear of Pasta after 34 ticks",
    " 62  Cake is clear of Pasta after 34 ticks",
    " 63  Cake waits for Salad",
    " 68  Pasta is delivered",
    " 68  Soup is clear of Pasta after 35 ticks",
    " 77  Soup is clear of Salad after 60 ticks",
    " 94  Salad is delivered",
    " 94  Cake is clear of Salad after 31 ticks",
    "120  Soup is delivered",
    "141  Cake is delivered",
  ]
}
