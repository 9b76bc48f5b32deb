// The long replies that connections are sending, each of which holds memory until it's read.

pub shared port Replies = Sending { begin, end, busy_since, last_ended_at }

default Replies = Sending {}

pub type Sending { count: Int = 0, since: MonotonicTime? = none, ended_at: MonotonicTime? = none }

// The reply counts until this is dropped.
pub unique type Hold {} cleanup Replies.end()

pub fn Sending.begin(edit self) -> Hold {
  if @count == 0 { @since = Clock.monotonic() }
  @count += 1
  Hold {}
}

pub fn Sending.end(edit self) {
  @count -= 1
  @ended_at = Clock.monotonic()
  if @count == 0 { @since = none }
}

// Since when there has always been one, or none if there isn't one now.
pub fn Sending.busy_since(self) -> MonotonicTime? { @since }

pub fn Sending.last_ended_at(self) -> MonotonicTime? { @ended_at }
