// The full record of a season, which its host opens at the end.
import error
import json { Json }
import server/http { Request, Response, SignedIn }
import server/private_rows { Private }
import server/verbs { Verbs }
import ../access
import ../game/diary { Visit }
import ../game/district { District, Family, Traveler }
import ../game/goods { Dollars, Good }
import ../game/meals { Meal }
import ../game/record { Demand, Departure, MealCounts }
import ../game/season { Season }
import ../game/shopping { Line, Outcome }
import ../hidden
import ../state { State, database }
import ./seasons { SeasonReply }

pub fn add_routes(edit router: http.Router<Text>) {
  router.write("POST /seasons/:id/record", handle_open_record)
  router.read("GET /seasons/:id/record", handle_show_record)
  router.read("GET /seasons/:id/record/:player", handle_show_diary)
}

pub fn open_record(edit state: State, user: Str, id: Str) -> SeasonReply {
  viewer = access.viewer_for(state, user, id)
  viewer.check_is_host()
  if viewer.season.next_truck() is not none {
    fail error.conflict("the season hasn't ended", code: "season_not_ended")
  }

  state.seasons.put(id, Private(user, Season { ..viewer.season, is_record_open: true }))
  seasons.season_reply(state, user, id)
}

fn handle_open_record(caller: SignedIn<Text>, request: Request, id: Str) -> Response {
  database.write(request, caller, (state, tx) => {
    http.json_of(200, open_record(edit state, tx.user_id, id))
  })
}

pub data RecordReply is Json {
  standings: List<Standing>,
  families: List<Family>,
  rush: Traveler,
  rush_fortnight: Int,
}

data Standing {
  rank: Int,
  player: Text,
  keeper: Text,
  counter: Text,
  left: Bool,
  profit: Dollars,
  meals: MealCounts,
  stopped_coming: List<Departure>,
}

pub fn record_reply(state: State, user: Str, id: Str) -> RecordReply {
  opened = hidden.record_for(access.viewer_for(state, user, id))
  counters = opened.counters(state)
  standings = counters.map(((player, counter)) => {
    diary = opened.diary(state, player) else panic("every counter has traded")
    Standing {
      rank: 1 + counters.count(((_, other)) => other.profit() > counter.profit()),
      player,
      keeper: counter.keeper,
      counter: counter.name,
      left: counter.has_left,
      profit: counter.profit(),
      meals: record.meal_counts(diary.visits),
      stopped_coming: record.departures(diary),
    }
  })

  District { families, rush, rush_fortnight, .. } = opened.district(state)
  RecordReply { standings: standings.sorted_by(it => it.rank), families, rush, rush_fortnight }
}

fn handle_show_record(caller: SignedIn<Text>, request: Request, id: Str) -> RecordReply {
  database.read(request, state => record_reply(state, caller.id, id))
}

pub data DiaryReply is Json { demand: Map<Good, Demand>, visits: List<VisitEntry> }

data VisitEntry {
  day: Int,
  customer: Text,
  wanted: List<Meal>,
  refuses: List<Good>,
  stayed_away: Bool,
  errands: List<ErrandEntry>,
  grudge: Int?,
}

data ErrandEntry { meal: Meal, outcome: Outcome, story: Text, ingredients: List<Line> }

pub fn diary_reply(state: State, user: Str, id: Str, player: Str) -> DiaryReply {
  opened = hidden.record_for(access.viewer_for(state, user, id))
  diary = error.found(opened.diary(state, player))
  DiaryReply { demand: record.demand(diary), visits: diary.visits.map(visit_entry) }
}

fn visit_entry(visit: Visit) -> VisitEntry {
  VisitEntry {
    day: visit.day,
    customer: visit.customer.name,
    wanted: visit.customer.meals,
    refuses: visit.customer.refuses,
    stayed_away: visit.errands is none,
    errands: (visit.errands else []).map(errand => ErrandEntry {
      meal: errand.meal,
      outcome: errand.outcome(),
      story: record.story(errand),
      ingredients: errand.lines,
    }),
    grudge: visit.grudge,
  }
}

fn handle_show_diary(caller: SignedIn<Text>, request: Request, id: Str, player: Str) -> DiaryReply {
  database.read(request, state => diary_reply(state, caller.id, id, player))
}
