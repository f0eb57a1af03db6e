// Which teams the organizer has ticked for the next batch.
import json { Json }
import storage

data Unticked { team_ids: List<Text> = [] }

Unticked is Json

// The teams that have been unticked in this browser tab since it last sent a batch.
live unticked = storage.slot("unticked-teams", Unticked {}, area: :tab)

// The ticks for one visit to the printing screen. `ready` has the teams with a jersey to send.
pub helper team_ticks(ready: List<Text>) {
  // These teams are ticked unless they're in `unticked`. One that becomes ready later isn't added
  // until the organizer ticks it, since they may not have noticed it.
  var ticked_by_default = ready

  pub live team_ids = @ticked_by_default.filter(id => not @unticked.value.team_ids.has(id))

  pub fn set(team_id: Text, is_ticked: Bool) {
    if not @ticked_by_default.has(team_id) { @ticked_by_default.push(team_id) }
    @unticked.change(it => {
      it.team_ids.retain(id => id != team_id)
      if not is_ticked { it.team_ids.push(team_id) }
    })
  }

  // The next visit starts with every ready team ticked. This one still shows until the batch's
  // screen has come, so its own ticks become its default, and stay as they are.
  pub fn forget_unticked() {
    @ticked_by_default = @team_ids
    @unticked.set(Unticked {})
  }
}
