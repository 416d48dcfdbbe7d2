{"at":"2027-01-05T00:00:00.000Z","boot":"sample","uptime":86400000}
{"at":"2027-01-05T01:00:00.000Z","boot":"sample","uptime":90000000,"follows":86400000,"runs":[{"pid":200,"started":90000000,"commands":["/opt/bin/update"]}]}
{"at":"2027-01-05T02:00:00.000Z","boot":"sample","uptime":93600000,"follows":90000000,"runs":[{"pid":200,"started":90000000},{"pid":201,"started":93600000,"commands":["/opt/bin/extract"]}]}
{"at":"2027-01-05T02:20:00.000Z","boot":"sample","uptime":94800000,"follows":93600000,"runs":[{"pid":200,"started":90000000},{"pid":201,"started":93600000}]}
{"at":"2027-01-05T02:20:00.500Z","boot":"sample","uptime":94800500,"follows":94800000,"runs":[{"pid":201,"started":93600000}]}
{"at":"2027-01-05T02:30:00.000Z","boot":"sample","uptime":95400000,"follows":94800500,"runs":[{"pid":201,"started":93600000}]}
{"at":"2027-01-05T02:30:00.500Z","boot":"sample","uptime":95400500,"follows":95400000}
{"at":"2027-01-06T01:00:00.000Z","boot":"sample","uptime":176400000,"follows":95400500,"runs":[{"pid":202,"started":176400000,"commands":["/opt/bin/update"]}]}
{"at":"2027-01-06T02:40:00.000Z","boot":"sample","uptime":182400000,"follows":176400000,"runs":[{"pid":202,"started":176400000}]}
{"at":"2027-01-06T02:40:00.500Z","boot":"sample","uptime":182400500,"follows":182400000}
{"at":"2027-01-06T02:41:00.000Z","boot":"sample","uptime":182460000,"follows":182400500,"runs":[{"pid":203,"started":182460000,"commands":["/opt/bin/extract"]}]}
{"at":"2027-01-06T03:16:00.000Z","boot":"sample","uptime":184560000,"follows":182460000,"runs":[{"pid":203,"started":182460000}]}
{"at":"2027-01-06T03:16:00.500Z","boot":"sample","uptime":184560500,"follows":184560000}
{"at":"2027-01-06T03:17:00.000Z","boot":"sample","uptime":184620000,"follows":184560500,"runs":[{"pid":204,"started":184620000,"commands":["/opt/bin/notices"]}]}
{"at":"2027-01-06T03:27:00.000Z","boot":"sample","uptime":185220000,"follows":184620000,"runs":[{"pid":204,"started":184620000}]}
{"at":"2027-01-06T03:27:00.500Z","boot":"sample","uptime":185220500,"follows":185220000}
{"at":"2027-01-06T11:00:00.000Z","boot":"sample","uptime":212400000,"follows":185220500}
