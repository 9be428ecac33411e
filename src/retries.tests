// The server keeps a write's reply for a day if it has an idempotency key, so that it can be
// retried. These test that it does, and that a member can keep enough replies and no more. What a
// key does on one particular route is tested beside that route.
import server/scenarios { TestClient, day, kill, start, stored_rows, wait }
import ./scenes { Hosted, host_season, refusal, sign_up, with_server }

with scenarios

test "a season is saved once for each idempotency key, and survives a crash" {
  with_server(() => {
    ann = sign_up("ann").with_header("idempotency-key", "k")
    for _ in 0..2 {
      expect ann.post("/seasons", `{"title":"The Dry"}`).status() == 201
    }

    kill()
    start([])
    expect stored_rows("seasons").size == 1
  })
}

// Gives each of a member's writes a key of its own.
type Careful { client: TestClient, keys: Int = 0 }

fn Careful.keyed(edit self) -> TestClient {
  @keys += 1
  @client.with_header("idempotency-key", "key{@keys}")
}

// The writes that can go on forever within the quotas on seasons and counters.
type Habit = reorder | reopen | join_and_leave | host_and_delete

fn Careful.indulge(edit self, habit: Habit, playing: Hosted, ended: Hosted, other: Hosted) {
  match habit {
    :reorder => _ = playing.order(@keyed(), 1, `{}`)
    :reopen => _ = ended.open_record(@keyed())
    :join_and_leave => if other.join(@keyed()).status() == 201 { _ = other.leave(@keyed()) }
    :host_and_delete => {
      reply = @keyed().post("/seasons", `{"title":"Brief"}`)
      if reply.status() == 201 { _ = @keyed().delete("/seasons/{reply.text_at("id")}") }
    }
  }
}

test "whatever a member writes, 2,000 of their replies are kept, and nobody else is held up" {
  set_time_limit(5m)
  with_server(() => {
    (ann, bo) = (sign_up("ann"), sign_up("bo"))
    (playing, ended, other) = (host_season(bo, 1), host_season(bo, 1), host_season(ann, 1))
    for season in [playing, ended] { _ = season.join(bo) }
    _ = ended.force(bo, 1)

    var busy = Careful { client: bo }
    while busy.keys < 2_050 {
      for habit in Habit.all { busy.indulge(habit, playing, ended, other) }
    }

    expect stored_rows("kit_keys_used").size == 2_000
    kill()
    start([])
    expect refusal(playing.order(busy.keyed(), 1, `{}`)) == "429 too_many"

    // He can still play without a key, and an earlier write is still not done twice.
    expect playing.order(bo, 1, `{"rice":1}`).status() == 200
    expect playing.order(bo.with_header("idempotency-key", "key1"), 1, `{}`).status() == 200
    expect playing.counter(bo).json_at("order") == `{"rice":1}`

    expect playing.join(ann.with_header("idempotency-key", "key1")).status() == 201
    wait(day + 1h)
    expect playing.order(busy.keyed(), 1, `{}`).status() == 200
  })
}

test "in one day, a member can host 20 of the longest seasons and play in 100, all with keys" {
  set_time_limit(5m)
  with_server(() => {
    (bo, cy) = (sign_up("bo"), sign_up("cy"))
    var ann = Careful { client: sign_up("ann") }
    for _ in 0..100 {
      dry = host_season(bo, 13)
      expect dry.join(ann.keyed()).status() == 201
      for truck in 1..=13 {
        expect dry.order(ann.keyed(), truck, `{}`).status() == 200
        expect dry.send(bo, truck).status() == 200
      }

      expect dry.leave(ann.keyed()).status() == 204
      expect bo.delete(dry.path).status() == 204
    }

    for _ in 0..20 {
      dry = host_season(ann.keyed(), 13)
      expect dry.join(cy).status() == 201
      for truck in 1..=13 { expect dry.force(ann.keyed(), truck).status() == 200 }

      expect dry.open_record(ann.keyed()).status() == 200
      expect ann.keyed().delete(dry.path).status() == 204
    }

    expect ann.keys == 1_820
  })
}
