// Moves as earlier versions of the page saved them, each with its first step ticked at 9:00.
// They're written as text, and never from a Move, so that they stay in those forms when Move
// changes.

fn written_move(records: [Text], later_fields: Str) -> Text {
  `{"domain":"rosa.test","customer":"","services":[`
    + `{"role":"website","name":"rosa.test","fate":"moving"},`
    + `{"role":"www","name":"www.rosa.test","fate":"moving"},`
    + `{"role":"mail","name":"rosa.test","fate":"moving"},`
    + `{"role":"mail_apps","name":"mail.rosa.test","fate":"moving"}],`
    + `"zone":{"records":[RECORDS],"missing_lifetime":86400},`.replace("RECORDS", records.join(","))
    + later_fields
    + `"pace":"patient","short_lifetime":300,"spare_label":"mx","ticks":[1803891600]}`
}

fn written_record(kind: Str, name: Str, answer: Str, lifetime: Int) -> Text {
  `{"question":{"kind":"KIND","name":"NAME"},"answer":ANSWER,"lifetime":LIFETIME}`
    .replace("KIND", kind)
    .replace("NAME", name)
    .replace("ANSWER", answer)
    .replace("LIFETIME", "{lifetime}")
}

fn written_a(name: Str, address: Str, lifetime: Int) -> Text {
  written_record("host", name, `{"addresses":["ADDRESS"]}`.replace("ADDRESS", address), lifetime)
}

fn written_alias(name: Str, lifetime: Int) -> Text {
  written_record("host", name, `{"alias":"rosa.test"}`, lifetime)
}

fn written_mx(priority: Int, host: Str, lifetime: Int) -> Text {
  answer = `{"mail_hosts":[{"priority":PRIORITY,"name":"HOST"}]}`
    .replace("PRIORITY", "{priority}")
    .replace("HOST", host)
  written_record("mail", "rosa.test", answer, lifetime)
}

const first_fields = `"new_addresses":["203.0.113.80"],"is_dns_in_old_account":false,`

// From before the page asked about other names. It has the records of `fixtures.panel_zone`.
pub const begun_with_other_names = written_move(
  [
    written_a("rosa.test", "192.0.2.10", 14_400),
    written_mx(0, "rosa.test", 14_400),
    written_alias("www.rosa.test", 14_400),
    written_alias("mail.rosa.test", 14_400),
    written_alias("smtp.rosa.test", 14_400),
    written_a("webmail.rosa.test", "192.0.2.10", 86_400),
  ],
  first_fields,
)

// The records of `fixtures.bare_lines`.
const bare_records: List<Text> = [
  written_a("rosa.test", "192.0.2.10", 3600),
  written_alias("www.rosa.test", 3600),
  written_a("mail.rosa.test", "192.0.2.10", 3600),
]

// From before the page asked about mail hosts.
pub fn begun_with_mail_host(priority: Int, name: Str, address: Str) -> Text {
  records = bare_records + [written_mx(priority, name, 3600), written_a(name, address, 3600)]
  written_move(records, first_fields)
}

// The checklist that the page then showed, whichever host it was.
pub const begun_schedule: List<Text> = [
  "Done Mon, Mar 1, 2027 at 9:00 AM",
  "Shorten the lifetime of rosa.test",
  "Now",
  "Shorten the lifetime of the MX record",
  "Shorten the lifetime of mail.rosa.test",
  "Create mx.rosa.test",
  "Get the new server ready",
  "Tue, Mar 2, 2027 at 9:01 AM",
  "Point rosa.test at the new server",
  "Point the MX record at the new server",
  "Point mail.rosa.test at the new server",
  "Tue, Mar 2, 2027 at 9:06 AM",
  "Copy across whatever reached the old server late",
  "Restore the lifetime of rosa.test",
  "Restore the lifetime of the MX record",
  "Restore the lifetime of mail.rosa.test",
  "Close the old account",
]

const hosted_records = bare_records + [written_mx(10, "mail.rosa.test", 3600)]

const hosted_fields =
  `"keeps_host":{},"new_addresses":["203.0.113.80"],"is_dns_in_old_account":true,`

// From before the DNS could move.
pub const begun_with_hosted_dns = written_move(hosted_records, hosted_fields)

// With the DNS moving, from before the page quoted text or warned of a subdomain.
pub const begun_with_other_lines = written_move(
  hosted_records,
  hosted_fields
    + `"other_lines":[{"name":"rosa.test","lifetime":3600,"kind":"TXT","value":"v=spf1 mx -all"},`
    + `{"name":"shop.rosa.test","lifetime":3600,"kind":"NS","value":"ns1.oldhost.test."}],`
    + `"wants_dns_moved":true,"name_servers":{"old_names":["ns1.oldhost.test"],`
    + `"new_names":["ns1.newhost.test"],"has_ds":false},`,
)
