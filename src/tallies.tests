// Which records a verdict counts.
import server/scenarios { wait }
import ./scenes {
  Draft, Trial, complete_group, records_for_group, server_time, six_set_trial, with_server,
}

with scenarios

test "tasks completed before delivery win nothing, even if they're recorded again afterward" {
  with_server(() => {
    Trial { desk, id, .. } = six_set_trial()
    for age in [0s, 1h, 0s] { complete_group(desk, id, "urgent", server_time() - age) }
    wait(61m)
    report = desk.author.get("/notices/{id}")
    expect report.int_at("verdict.groups.1.successes") == 0
    expect report.int_at("verdict.groups.1.already_done") == 12
    expect report.text_at("verdict.sent") == "plain"
  })
}

test "a verdict counts only its own notice's records, each against the wording that its owner got" {
  with_server(() => {
    Trial { desk, id, .. } = six_set_trial()
    other = desk.post(Draft { trial_percent: 50 }).text_at("id")
    wait(1s)
    _ = desk.upload(other, records_for_group(desk, id, "plain", server_time()))
    _ = desk.upload(id, records_for_group(desk, id, "urgent", server_time())[..5])
    wait(61m)
    report = desk.author.get("/notices/{id}")
    expect report.int_at("verdict.groups.0.successes") == 0
    expect report.int_at("verdict.groups.1.successes") == 5
  })
}

test "records that arrive after the verdict don't change it" {
  with_server(() => {
    Trial { desk, id, .. } = six_set_trial()
    during_trial = server_time()
    wait(61m)
    report = desk.author.get("/notices/{id}").body
    complete_group(desk, id, "urgent", during_trial)
    wait(1h)
    expect desk.author.get("/notices/{id}").body == report
  })
}
