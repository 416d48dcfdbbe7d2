stet 55 sha384:26ddffcae810c9e652173bd82c143449b901fbec22662ef3d37be99e9c436ea6b13803723d2f2c6d0cbd96cded67af8a

// All that this program may access. If its code needs more, stet check says what to add.
limits src/main.stet
  may read /proc, /etc/localtime, /usr/share/zoneinfo, $--timetable
  may read /proc/self/fd/1, /proc/self/fd/2  // Links to our own streams, which may be pipes or sockets.
  may edit args  // The journal. A scheduler may have an option of that name too, so it isn't named here.
  may run anything  // The operator names the scheduler.
  only src/child may use programs
  nobody may use ProcessControl, Exec.signal, Exec.signal_adopted, Exec.take_adopted
