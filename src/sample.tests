import server/scenarios
import ./account { signed_in }
import ./labels
import ./main { play }
import ./people { invited }

test "only a lead loads the sample, and only into a book that has no clients" with scenarios {
  play(() => {
    expect invited("ann", :reviewer).0.send(Server.sample.load()) fails e and e.kind is :forbidden
    lead = signed_in("lead")
    _ = lead.send(Server.labels.add(:language, "German"))
    lead.send(Server.sample.load())
    expect lead.send(Server.labels.list()).size == 6
    expect lead.send(Server.sample.load()) fails e and e.message.contains("has no clients")
  })
}
