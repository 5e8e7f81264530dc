// Plays generated steps on the real server and on a clerk's tally, which is written from the rules
// in NOTES.md and README.md, and shares no code with the server's.
import calls { Seen }
import server/scenarios { TestClient, kill, start }
import ../share/act { Act }
import ../share/calendar { Day, Zone }
import ../share/outcome { Outcome }
import ../share/party { Party }
import ./cases
import ./closing
import ./helpers { Cast, choose_zone, day_of, open_case, set_clock, start_of }
import ./main { play }
import ./posting
import ./thread

type Few = Int where 0 <= it <= 4
type DaysAhead = Int where -1 <= it <= 3 or 365 <= it <= 367
type DaysAgo = Int where -1 <= it <= 3
type Hours = Int where -48 <= it <= 72

// A reply picks one of the first messages, whether or not it's an open request.
type Step =
  | says(Party)
  | asks(by: Party, to: Party)
  | answers(by: Party, request: Few)
  | passes_on(by: Party, request: Few, next: Party)
  | promises(by: Party, request: Few, ahead: DaysAhead)
  | withdraws(by: Party, request: Few)
  | records_papers(by: Party, request: Few, ago: DaysAgo)
  | clock_moves(Hours)
  | office_moves(Zone)
  | restart
  | closes(Outcome)

type Steps = List<Step> where it.size <= 14

data Request { number: Int, by: Party, to: Party, may_be_withdrawn: Bool, promised: Int? = none }

// Days count from the case's first, and the voucher ran to day 1.
type Clerk {
  first_day: Int,
  // Hours on the server's clock since the first day began.
  hour: Int = 12,
  // The days of the messages, and the days before the last of them that were added back.
  days: List<Int> = [],
  added: Int = 0,
  open: List<Request> = [],
  closed_on: Int? = none,
}

fn Clerk.tallied_to(self) -> Int { @days.last() else 0 }

fn Clerk.today(self) -> Int { @closed_on else max(@hour.floor_div(24), @tallied_to()) }

fn Clerk.days_ahead(self) -> Int {
  if @closed_on is none { max(0, @tallied_to() - @hour.floor_div(24)) } else { 0 }
}

fn Clerk.deadline(self) -> Int {
  is_waiting = @open.any(request => request.to is :office)
  1 + @added + if is_waiting { @today() - @tallied_to() } else { 0 }
}

fn Clerk.is_asked(self, party: Party, number: Int) -> Bool {
  @open.any(request => request.number == number and request.to == party)
}

fn Clerk.is_reviewed(self, number: Int) -> Bool {
  @open.any(
    request => request.number == number and request.by is :office and request.to is not :office
  )
}

fn Clerk.start_wait(edit self, by: Party, to: Party) {
  @open.push(Request { number: @days.size, by, to, may_be_withdrawn: by != to })
}

fn Clerk.end_wait(edit self, number: Int) { @open.retain(request => request.number != number) }

// Returns whether the message is accepted.
fn Clerk.file(edit self, by: Party, act: Act) -> Bool {
  is_fair = match act {
    :remark => true
    :request(to) => to != by or by is :office
    :answer(number) => @is_asked(by, number)
    :answer_with_next(number, next) =>
      @is_asked(by, number) and (next != by or by is :office) and not @is_reviewed(number)
    :answer_for_review(number) => @is_asked(by, number) and @is_reviewed(number)
    :promise(number, day) => @is_asked(by, number) and 0 <= day - @first_day - @today() <= 366
    :papers(number, stamped) =>
      by is :office and @is_reviewed(number) and @days[number] <= stamped - @first_day <= @today()
    :withdrawal(number) => @open.any(
      request => request.number == number and request.by == by and request.may_be_withdrawn
    )
  }

  if not is_fair or @closed_on is not none { return false }
  @added = @deadline() - 1
  match act {
    :remark => {}
    :request(to) => @start_wait(by, to)
    :withdrawal(number) => @end_wait(number)
    :promise(number, day) => {
      for edit request in @open {
        if request.number == number { request.promised = day }
      }
    }
    :answer(number) | :answer_for_review(number) => {
      if @is_reviewed(number) {
        @open.push(Request { number: @days.size, by, to: :office, may_be_withdrawn: false })
      }

      @end_wait(number)
    }
    :papers(number, _) => {
      handed_in_by = @open.first_where(it => it.number == number)?.to else panic("it's open")
      @end_wait(number)
      @open.push(Request {
        number: @days.size,
        by: handed_in_by,
        to: :office,
        may_be_withdrawn: false,
      })
    }
    :answer_with_next(number, next) => {
      @end_wait(number)
      @start_wait(by, next)
    }
  }

  @days.push(@today())
  true
}

fn Clerk.close(edit self, outcome: Outcome) -> Bool {
  may_expire = @hour.floor_div(24) > @deadline() and @days_ahead() == 0
  if @closed_on is not none or (outcome is :expired and not may_expire) { return false }
  @closed_on = @today()
  true
}

fn client_of(cast: Cast, party: Party) -> TestClient {
  match party {
    :tenant => cast.tia
    :landlord => cast.leo
    :office => cast.cam
  }
}

fn post(cast: Cast, edit clerk: Clerk, by: Party, act: Act) {
  reply = client_of(cast, by).post_call(Server.posting.post(cast.id, act, "Hello"))
  expect reply.status() < 500 and (reply.status() < 300) == clerk.file(by, act)
}

// The tenant and the landlord each begin with a request to the office, so that most runs have days
// to add back and something to answer. The office then asks the tenant, so there are papers to
// record.
test "the server agrees with a clerk, whatever the clock and the office's zone do" (
  zone: Zone,
  steps: Steps,
) with scenarios {
  set_time_limit(5m)
  play(() => {
    first_day = day_of("2027-03-20")
    var clerk = Clerk { first_day }
    set_clock(start_of(first_day, zone) + 1h * clerk.hour + 30m)
    choose_zone(zone)
    cast = open_case(deadline: "2027-03-21")
    for asker in [Party.tenant, :landlord] { post(cast, edit clerk, asker, :request(:office)) }
    post(cast, edit clerk, :office, :request(:tenant))

    for step in steps {
      match step {
        :says(by) => post(cast, edit clerk, by, :remark)
        :asks(by, to) => post(cast, edit clerk, by, :request(to))
        :answers(by, request) => post(cast, edit clerk, by, :answer(request))
        :passes_on(by, request, next) =>
          post(cast, edit clerk, by, :answer_with_next(request, next))
        :promises(by, request, ahead) => {
          day = Day(first_day + clerk.today() + ahead)
          post(cast, edit clerk, by, :promise(request, day))
        }
        :withdraws(by, request) => post(cast, edit clerk, by, :withdrawal(request))
        :records_papers(by, request, ago) =>
          post(cast, edit clerk, by, :papers(request, Day(first_day + clerk.today() - ago)))
        :clock_moves(hours) => {
          // This stops short of the change to summer time, and of the end of a session.
          clerk.hour = (clerk.hour + hours).clamp(-96, 480)
          set_clock(start_of(first_day, zone) + 1h * clerk.hour + 30m)
        }
        :office_moves(later_zone) => choose_zone(later_zone)
        :restart => {
          kill()
          start([])
        }
        :closes(outcome) => {
          seen = Seen.of(clerk.open.map(request => request.number))
          reply = cast.cam.post_call(Server.closing.close(cast.id, seen, outcome))
          expect reply.status() < 500 and (reply.status() < 300) == clerk.close(outcome)
        }
      }

      shown = cast.tia.send(Server.thread.show(cast.id))
      expect shown.messages.map(message => message.day - first_day) == clerk.days
      expect shown.timeline.today - first_day == clerk.today()
      expect shown.timeline.deadline() - first_day == clerk.deadline()
      expect shown.timeline.days_ahead == clerk.days_ahead()
      expect shown.timeline.waits
          .filter(it => it.ended_on is none)
          .map(it => (it.request, it.party))
        == clerk.open.map(it => (it.number, it.to))
      for request in clerk.open {
        expect shown.timeline.promised_for(request.number).map(day => Int(day)) == request.promised
      }

      listed = cast.leo.send(Server.cases.mine(clerk.closed_on is not none))
      expect listed.map(it => copy it.timeline) == [shown.timeline]
    }
  })
}
