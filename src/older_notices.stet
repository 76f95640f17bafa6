// Mail as older builds queued it, which may still be waiting to be sent.
part of notices

// `route` or `ride` is "" if the event has none.
data NoticeV1 { to: Text, event: EventV1, route: Text, ride: Text }
pub NoticeV1 is Json

type EventV1 =
  | proposed
  | left
  | joined_late
  | confirmed
  | confirmed_late
  | withdrawn
  | withdrawn_late(Moment)
  | no_seat
  | parted(Parting)

fn NoticeV1.event_with_ids(self) -> Event {
  match @event {
    :proposed => :proposed(@route, @ride)
    :left => :left(@route, @ride)
    :joined_late => :joined_at_short_notice(@route, @ride)
    :confirmed => :confirmed(@route, @ride)
    :confirmed_late => :confirmed_at_short_notice(@route, @ride)
    :withdrawn => :withdrawn(@route, @ride)
    :withdrawn_late(last_moment) => :withdrawn_after_setting_off(@route, @ride, last_moment)
    :no_seat => :no_seat(@ride)
    :parted(parting) => :parted(parting)
  }
}
