Watched
  2027-01-05 00:00:00 to 2027-01-06 11:59:00

Night of 2027-01-04
  job      due    started   ran for
  update   01:00  01:00:00  1h19m
  extract  02:00  02:00:00  29m
  notices  03:00  -         -        missed

Night of 2027-01-05
  job      due    started   ran for
  update   01:00  01:00:00  1h39m
  extract  02:00  02:41:00  34m      41m late
  notices  03:00  03:17:00  9m       17m late
  backup   -      11:00:00  59m+     extra run, end not seen

Overlaps
  2027-01-05 02:00:00  update and extract  certain, for at least 19m

Delays, by the run that they seem to have spread from
  2027-01-06 01:00:00  update ran for 1h39m
                         extract started 41m late, just after update ended
                         notices started 17m late, just after extract ended

Durations
  job      whole runs  shortest  median  longest
  update   2           1h19m     1h39m   1h40m
  extract  2           29m       34m     35m
  notices  1           9m        9m      10m
  backup   0           -         -       -

Runs that are no job's
  1 run  ls �[2J
