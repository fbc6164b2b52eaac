// What several commands in a row can do. The game never calls these functions, which are here for
// their claims.
part of session

// The session after the player lifts every duckboard, and then lays one on each of these dips.
pub fn Session.relaid(self, wanted: [Dip]) -> Session {
  // Any way of laying three can be reached, wherever they lie now.
  claim if wanted.size <= 3 {
    every dip: Dip { result.game.duckboards.has(dip) == wanted.has(dip) }
  }

  // That changes nothing else that a prediction goes by.
  claim result.game.survey == @game.survey
  claim result.game.outlook().predictions == @game.outlook().predictions

  var playing = self
  for done, dip in @game.duckboards {
    invariant every left in playing.game.duckboards { @game.duckboards[done..].has(left) }

    _ = playing.handle(:lift(dip))
  }

  prove playing.game.duckboards.first() is none
  for done, dip in wanted {
    invariant playing.game.duckboards.size <= done
    invariant if wanted.size <= 3 {
      every laid: Dip {
        playing.game.duckboards.has(laid) == wanted[..done].has(laid)
      }
    }

    _ = playing.handle(:lay(dip))
  }

  playing
}

// Whatever a way of laying the duckboards is supposed to give, as for `cut`, is what's predicted
// once the player has laid them that way.
pub proof fn laying_gives_what_was_supposed(
  playing: Session,
  duckboards: List<Dip>,
  site: Site,
  tonight: Night,
) {
  require duckboards.size <= ground.duckboard_count
  claim if playing.game.outlook() returns before
      and playing.relaid(duckboards).game.outlook() returns after {
    after.impact(site, tonight) == Outlook { ..before, duckboards }.impact(site, tonight)
  }

  if playing.game.outlook() returns before
      and playing.relaid(duckboards).game.outlook() returns after {
    ground.order_of_laying_is_ignored(
      before.survey,
      before.level(tonight),
      after.duckboards,
      duckboards,
    )
  }
}
