// Today's event.
part of state

pub data Announcement { event: Int, until: Moment }
