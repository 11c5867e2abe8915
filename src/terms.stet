// The choices that the search makes about the order of work, and what they leave open to a route.
import time { Date }
import ./order { Order, Stages }
import ./project { Project, SiteId, Window, always }
import ./routes { Allowed, Timing }

// Some haul needs a site to be finished by a day, or before another site is, and it may not be.
pub data Clash { site: SiteId, deadline: Deadline }
pub type Deadline = day(Date) | finish_of(SiteId)

// Whether a clash's site is finished in time. Every plan keeps one of the two.
pub type Choice = early(Clash) | late(Clash)

// What some choices come to: an order of sites, and the days on which each site may be worked. With
// `stages`, no soil goes direct to a site that its cut is stripped before.
pub type Terms {
  pub readonly order: Frozen<Order>,
  pub readonly days: List<Window>,
  stages: Frozen<Stages>? = none,
}

pub fn Choice.clash(self) -> Clash {
  match self {
    :early(each) | :late(each) => each
  }
}

// The terms that every plan keeps.
pub fn Terms.of(road: Project) -> Terms {
  Terms { order: Frozen.of(Order.of(road)), days: List.filled(road.sites.size, always) }
}

// The terms of the plans that strip the whole road first.
pub fn Terms.stripping_first(self, road: Project) -> Terms {
  var terms = Terms { ..self, stages: Frozen.of(Stages.of(road)) }

  // Every plan meets these deadlines, and each that's set now is a clash the less.
  for id: SiteId, site in road.sites {
    terms.narrow(road, :early(Clash { site: id, deadline: :day(site.window.last) }))
  }

  terms
}

pub fn Terms.narrow(edit self, road: Project, choice: Choice) {
  Clash { site, deadline } = choice.clash()
  match (choice, deadline) {
    (:early(_), :finish_of(other)) => @order.edit_value(order => order.put_first(site, other))
    (:late(_), :finish_of(other)) => @order.edit_value(order => order.put_first(other, site))
    (:early(_), :day(day)) => for id: SiteId, _ in road.sites {
      edit days = @days[Int(id)]
      if @order.is_finished_first(id, site) { days.last = min(days.last, day) }
    }
    (:late(_), :day(day)) => {
      next_day = day.plus_days(1) else panic("some haul is later than the deadline")
      for id: SiteId, _ in road.sites {
        edit days = @days[Int(id)]
        if @order.is_finished_before_start(site, id) { days.first = max(days.first, next_day) }
      }
    }
  }
}

pub Terms is Timing {
  fn allowed(self, source: SiteId, sink: SiteId) -> Allowed? {
    if @order.is_finished_before_start(sink, source) { return none }
    is_dug_first = @order.is_finished_before_start(source, sink)
      or (@stages is some(stages) and stages.is_stripped_before(source, sink))
    Allowed {
      digging: @days[Int(source)],
      delivery: @days[Int(sink)],
      may_go_direct: not is_dug_first,
    }
  }

  fn differs_at(self, other: Terms, site: SiteId) -> Bool {
    @days[Int(site)] != other.days[Int(site)]
      or not @order.has_same_start(other.order, site)
      or (@stages is none) != (other.stages is none)
  }
}
