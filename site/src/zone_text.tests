import ./dns { MailHost, mail }
import ./fixtures { mx }

test "a mail host that's given twice is one line to remove, and one to add" {
  twice = MailHost { priority: 10, name: "a.test" }
  record = Record { question: mail("a.test"), answer: :mail_hosts([twice, twice]), lifetime: 60 }
  (removed, added) = difference(record, Record { ..record, lifetime: 30 })
  expect removed.map(line => line.spelled()) == ["a.test 60 MX 10 a.test"]
  expect added.map(line => line.spelled()) == ["a.test 30 MX 10 a.test"]
}

test "a line that doesn't change is neither removed nor added" {
  (removed, added) =
    difference(mx("a.test", ["a.test", "in.b.test"]), mx("a.test", ["mx.a.test", "in.b.test"]))
  expect removed.map(line => line.spelled()) == ["a.test 3600 MX 10 a.test"]
  expect added.map(line => line.spelled()) == ["a.test 3600 MX 10 mx.a.test"]
}
