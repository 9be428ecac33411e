import server/scenarios { power_loss, start }
import ../scenes { host_season, refusal, sign_up, with_server }

with scenarios

test "the record is closed, even to the host, until the season has ended and the host opens it" {
  with_server(() => {
    (ann, bo, stranger) = (sign_up("ann"), sign_up("bo"), sign_up("cy"))
    dry = host_season(ann, 2)
    _ = dry.join(bo)
    summary = "{dry.path}/record"
    pages = [summary, "{summary}/{dry.player(ann, "bo").id}"]
    for truck in 1..=2 {
      expect refusal(dry.open_record(ann)) == "409 season_not_ended"
      _ = dry.order(bo, truck, `{}`)
      expect dry.send(ann, truck).status() == 200
      for page in pages {
        for member in [ann, bo] { expect refusal(member.get(page)) == "403 record_closed" }
      }
    }

    expect refusal(dry.open_record(bo)) == "403 host_only"
    for _ in 0..2 {
      expect dry.open_record(ann).text_at("phase") == "record_open"
    }

    for page in pages {
      expect [ann, bo, stranger].map(member => member.get(page).status()) == [200, 200, 404]
    }

    expect dry.diary(bo, "nobody").status() == 404
  })
}

test "the record ranks the counters, tells what people wanted, and outlasts a power failure" {
  with_server(() => {
    (ann, bo, cy) = (sign_up("ann"), sign_up("bo"), sign_up("cy"))
    dry = host_season(ann, 2)
    for player in [ann, bo, cy] { _ = dry.join(player) }
    _ = dry.order(ann, 1, `{"lettuce":4}`)
    for truck in 1..=2 { _ = dry.force(ann, truck) }
    _ = dry.open_record(ann)
    power_loss()
    start([])

    standings = json.decode<RecordReply>(dry.record(bo).body).standings
    expect standings.map(it => "{it.rank} {it.keeper} {it.profit}")
      == ["1 bo 0.00", "1 cy 0.00", "3 ann -8.00"]
    for standing in standings {
      expect standing.meals.wanted == standings[0].meals.gave_up + standings[0].meals.stayed_away
      expect standing.stopped_coming.size == 8
    }

    page = json.decode<DiaryReply>(dry.diary(bo, standings[2].player).body)
    expect page.visits.sum(visit => visit.wanted.size) == standings[2].meals.wanted
    expect page.visits[0].errands[0].story.starts_with("Gave up on ")
    expect page.visits.any(visit => visit.stayed_away and visit.errands.is_empty())
  })
}

test "each season has customers of its own, even if it's hosted just like another" {
  with_server(() => {
    ann = sign_up("ann")
    records = List.filled_by(8, _ => {
      dry = host_season(ann, 4)
      _ = dry.join(ann)
      for truck in 1..=4 { _ = dry.force(ann, truck) }
      _ = dry.open_record(ann)
      json.decode<RecordReply>(dry.record(ann).body)
    })

    expect records.all(it => records.count(other => other.families == it.families) == 1)
    expect records.all(it => 1 <= it.rush_fortnight <= 4)
    expect records.any(it => it.rush_fortnight > 1)
  })
}
