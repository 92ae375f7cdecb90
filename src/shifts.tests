// Scenes of playing shifts and looking back at them.
import server/scenarios { kill, start }
import ./fixtures { pack, picking, short_season }
import ./main { with_server }
import ./plan { Equipment }
import ./sample_games { order_for, season_of }
import ./scenes {
  add_season, log_in, packing_body, plan_mistakes, sign_up, start_game, storing_body,
}
import ./season { Season }

with scenarios

test "a player plays a season through, and a crash loses nothing" {
  with_server(() => {
    ann = sign_up("ann")
    game = start_game(ann, add_season(log_in("meg")))
    first = ann.post("{game}/shifts/1", storing_body)
    stored = first.int_at("oranges.stored")
    expect first.status() == 201 and stored > 0

    kill()
    start([])
    expect ann.get("{game}/shifts/1").body == first.body
    expect ann.get(game).int_at("storage.size") == stored
    expect ann.get("{game}/shifts/2/oranges").status() == 404

    second = ann.post("{game}/shifts/2", packing_body)
    expect second.text_at("orders.0.status") == "filled"
    expect second.json_at("earned_from.cartons") == "36.00"
      and second.json_at("earned_from.bonuses") == "10.00"
    oranges = ann.get("{game}/shifts/2/oranges")
    expect oranges.int_at("cartons.size") == 8 and oranges.int_at("cartons.7.oranges.size") == 10
    expect oranges.int_at("storage.size") == 0 and oranges.int_at("juice.size") == stored + 200 - 80

    expect ann.post("{game}/shifts/3", storing_body).status() == 201
    expect ann.get(game).json_at("today") == "null"
    expect ann.get(game).text_at("orders.1.status") == "missed"
    expect ann.post("{game}/shifts/4", storing_body).text_at("error") == "season_over"
  })
}

test "a combined carton fills an order, earns its bonus and counts in the debrief" {
  // The two outlets take the oranges in turn, so each is left with a part carton of 8.
  equipment = Equipment { table_size: 1, packing_ticks: 2 }
  season = season_of([picking(36)], [order_for(3, bonus: 20)], equipment)
  two_outlets = json.encode(Plan { boundaries_mm: [], outlets: [pack(1, 1), pack(1, 1)] })
  with_server(() => {
    ann = sign_up("ann")
    game = start_game(ann, add_season(log_in("meg"), season))
    report = ann.post("{game}/shifts/1", two_outlets)
    expect report.text_at("orders.0.status") == "filled" and report.json_at("earned") == "50.12"
    expect report.text_at("losses.0.cause") == "part_carton"
    expect report.json_at("juice") == `{"cull":0,"surplus":6,"lost":0}`

    oranges = ann.get("{game}/shifts/1/oranges")
    expect oranges.int_at("cartons.size") == 3
    expect List.filled_by(3, at => oranges.int_at("cartons.{at}.outlet")) == [1, 2, 1]
    expect List.filled_by(10, at => oranges.int_at("cartons.2.oranges.{at}.number"))
      == [21, 23, 25, 27, 29, 31, 33, 35, 22, 24]

    debrief = ann.get("{game}/debrief")
    expect debrief.int_at("oranges.packed") == 30 and debrief.json_at("forgone") == "0.00"
    expect debrief.json_at("missed") == "[]"
  })
}

test "a bad plan or the wrong day is refused, and the game is as it was" {
  with_server(() => {
    ann = sign_up("ann")
    game = start_game(ann, add_season(log_in("meg")))
    before = ann.get(game).body
    for (good, bad, field) in plan_mistakes {
      reply = ann.post("{game}/shifts/1", packing_body.replace(good, bad))
      expect reply.status() == 400 and reply.text_at("field") == field
    }

    expect ann.post("{game}/shifts/2", packing_body).text_at("error") == "wrong_day"
    expect ann.get(game).body == before
  })
}

test "a player is told that the longest season is over" {
  with_server(() => {
    (meg, ann) = (log_in("meg"), sign_up("ann"))
    longest = Season { ..short_season, days: List.filled(30, short_season.days[0]) }
    game = start_game(ann, add_season(meg, longest))
    for number in 1..=30 {
      expect ann.post("{game}/shifts/{number}", storing_body).status() == 201
    }

    reply = ann.post("{game}/shifts/31", storing_body)
    expect reply.status() == 409 and reply.text_at("error") == "season_over"
  })
}

test "any day but the next gets 409, and the reason" (asked: Int) {
  with_server(() => {
    ann = sign_up("ann")
    game = start_game(ann, add_season(log_in("meg")))
    for today in 1..=3 {
      if asked != today {
        wrong = ann.post("{game}/shifts/{asked}", storing_body)
        expect wrong.status() == 409 and wrong.text_at("message") == "the next shift is day {today}"
      }

      expect ann.post("{game}/shifts/{today}", storing_body).status() == 201
    }

    late = ann.post("{game}/shifts/{asked}", storing_body)
    expect late.status() == 409 and late.text_at("error") == "season_over"
  })
}

test "a manager can look at a shift but not play one, and another player can do neither" {
  with_server(() => {
    (meg, ann, bo) = (log_in("meg"), sign_up("ann"), sign_up("bo"))
    shift = "{start_game(ann, add_season(meg))}/shifts/1"
    expect meg.post(shift, packing_body).status() == 404
      and bo.post(shift, packing_body).status() == 404
    expect ann.post(shift, packing_body).status() == 201
    for path in [shift, "{shift}/oranges"] {
      expect meg.get(path).status() == 200 and bo.get(path).status() == 404
    }
  })
}
