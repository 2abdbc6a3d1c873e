# Writes a journal of busy days, with a refill each morning. It's the same on every run.
#
#   awk -v days=7 -f examples/busy_days.awk

# Returns 0 to n - 1. awk's own rand() differs from one awk to another.
function below(n) {
  seed = seed * 16807 % 2147483647
  return seed % n
}

function amount(kind) {
  kind = below(20)
  if (kind < 8) return usual[1 + below(usual_count)]
  if (kind < 17) return 100 * (1 + below(30))
  return 50 * (1 + below(40))
}

BEGIN {
  seed = 2027
  usual_count = split("100 200 200 300 500 500 1000 1000 1500 2000 3000", usual)
  split("50 100 200 500", fitted)
  for (day = 0; day < days; day++) {
    # Only the first 28 days of each month are used.
    date = sprintf("%d-%02d-%02d", 2027 + int(day / 336), 1 + int(day / 28) % 12, 1 + day % 28)
    print date, "06:00 refill 200x50 300x100 2000x200 2000x500"
    for (minute = 6 * 60; minute < 23 * 60; minute++) {
      when = sprintf("%s %02d:%02d", date, int(minute / 60), minute % 60)
      if (below(60) == 0) {
        note = fitted[1 + below(4)]
        print when, "misfeed", note, (below(2) ? "skew" : "double")
      }
      asked = amount()
      print when, "withdraw", asked (below(200) == 0 ? " uncollected" : "")
    }
  }
}
