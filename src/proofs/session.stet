// Rules that take more than one command to state. The game never calls these functions, which are
// here for their claims.
part of session

// The session after the player lifts every duckboard, and then lays one on each of these dips.
pub fn Session.relaid(self, wanted: [Dip]) -> Session {
  // Any way of laying three can be reached, wherever they lie now.
  claim if wanted.size <= 3 {
    every dip: Dip { result.game.duckboards.has(dip) == wanted.has(dip) }
  }

  // That changes nothing else that a prediction goes by.
  claim result.game.survey == @game.survey
  claim result.game.outlook().predictions == @game.outlook().predictions

  var playing = self
  for done, dip in @game.duckboards {
    invariant every left in playing.game.duckboards { @game.duckboards[done..].has(left) }

    _ = playing.handle(:lift(dip))
  }

  for done, dip in wanted {
    invariant playing.game.duckboards.size <= done
    invariant if wanted.size <= 3 {
      every laid: Dip {
        playing.game.duckboards.has(laid) == wanted[..done].has(laid)
      }
    }

    _ = playing.handle(:lay(dip))
  }

  playing
}

// Whatever a way of laying the duckboards is supposed to give, as for `cut`, is what's predicted
// once the player has laid them that way.
pub proof fn laying_gives_what_was_supposed(
  playing: Session,
  duckboards: List<Dip>,
  site: Site,
  tonight: Night,
) {
  require duckboards.size <= ground.duckboard_count
  claim if playing.game.outlook() returns before
      and playing.relaid(duckboards).game.outlook() returns after {
    after.impact(site, tonight) == Outlook { ..before, duckboards }.impact(site, tonight)
  }

  // The same dips have duckboards, though they may be listed in another order.
  if playing.game.outlook() returns before
      and playing.relaid(duckboards).game.outlook() returns after
      and before.level(tonight) returns level {
    ground.order_of_laying_is_ignored(before.survey, level, after.duckboards, duckboards)
  }
}

spec fn Session.looks_like(self, other: Session) -> Bool {
  @game.looks_like(other.game) and @shown == other.shown
}

// Gives one command in two seasons that the player can't tell apart.
pub fn handle_in_both(edit one: Session, edit other: Session, command: Command) -> (Reply, Reply) {
  proved require one.looks_like(other)

  // Only a morning report can differ. No caution or refusal does.
  claim result.0 == result.1 or (result.0 is :morning(_) and result.1 is :morning(_))

  // They go on looking alike until the night passes, or answering a call brings different callers.
  claim one.looks_like(other)
    or result.0 is :morning(_)
    or (result.0 is :booked(_) | :turned_away(_) and one.game.caller() != other.game.caller())

  proof game.predictions_give_nothing_away(one.game, other.game)
  reply = one.handle(command)
  other_reply = other.handle(command)

  // The search is only short enough if it takes the commands a few at a time.
  spec has_new_caller =
    reply is :booked(_) | :turned_away(_) and one.game.caller() != other.game.caller()
  spec agree = reply == other_reply and (one.looks_like(other) or has_new_caller)
  prove if command is :look(_) | :options(_) | :save(_) | :quit { agree }
  prove if command is :lay(_) | :lift(_) { agree }
  prove if command is :refuse { agree }
  prove if command is :cancel(_) { agree }
  prove if command is :book(_) { agree }
  prove if command is :move(_, _) | :swap(_, _) { reply == other_reply }
  prove if command is :confirm and reply is :moved(_) { reply == other_reply }
  prove if command is :confirm and reply is :swapped(_, _) { reply == other_reply }
  prove if reply is :moved(_) | :swapped(_, _) { reply == other_reply }
  spec before = old one.game
  spec other_before = old other.game
  prove if reply is :moved(booking) { other.game.follows_moves(other_before, [booking]) }
  prove if reply is :swapped(first, second) {
    other.game.follows_moves(other_before, [first, second])
  }

  prove if reply is :moved(_) | :swapped(_, _) { one.game.looks_like(other.game) } by {
    if reply is :moved(booking) {
      game.same_moves_same_season(one.game, before, other.game, other_before, [booking])
    } else if reply is :swapped(first, second) {
      game.same_moves_same_season(one.game, before, other.game, other_before, [first, second])
    }
  }

  prove if command is :move(_, _) { agree }
  prove if command is :swap(_, _) { agree }
  prove if command is :confirm and reply is :booked(_) { agree }
  prove if command is :confirm { agree }
  prove (reply is :morning(_)) == (other_reply is :morning(_))
  prove if command is :night and reply is not :morning(_) { agree }
  (reply, other_reply)
}
