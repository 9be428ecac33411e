// Tests of the whole server, which find each route by themselves. A route's own tests are beside it
// in routes/.
import server/access_test { Customer }
import server/request_search
import server/scenarios
import ./scenes { host_season, log_in, sign_up, with_server }

fn set_up_customer(name: Str) -> Customer {
  (host, spare) = (sign_up(name), log_in(name))
  season = host_season(host, 3, "{name}'s season")
  expect season.join(host, "{name}'s counter").status() == 201
  expect season.order(host, 1, `{"rice":2,"eggs":2}`).status() == 200
  expect season.send(host, 1).status() == 200

  ended = host_season(host, 1, "{name}'s last season")
  expect ended.join(host, "{name}'s last counter").status() == 201
  expect ended.force(host, 1).status() == 200
  expect ended.open_record(host).status() == 200
  var gathering = host_season(host, 1, "{name}'s next season")
  expect gathering.join(host, "{name}'s spare counter").status() == 201
  expect gathering.turn_away(host, gathering.player(host, name).id).status() == 204
  gathering.invite = gathering.replace_invite(host).text_at("invite")
  expect gathering.join(host, "{name}'s next counter").status() == 201
  Customer { people: [host], leavers: [(spare, spare.new_request("POST", "/logout", ""))] }
}

test "each route keeps strangers out of a season" with scenarios {
  set_time_limit(5m)
  access_test.run(with_server, set_up_customer, [
    :shared("/catalog"),
    :shared_input("POST /counters", "invite"),
  ])
}

test "no sequence of requests breaks a rule" (seed: request_search.Seed) with scenarios {
  request_search.run(with_server, seed, set_up_customer)
}
