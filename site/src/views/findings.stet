// The first tab: the parts down the side, and the case for the one that's chosen.
import locale
import ../charts/axes { Calendar }
import ../charts/timeline { Calendars, Plot, Span }
import ../logbook
import ../rules/overview { Listing, Overview }
import ../rules/report { Report, Subject }
import ../screens
import ../viewing
import ./lanes { VerdictStrip }
import ./log_start { LogStart }
import ./look_back { LookBack }
import ./outlook { Outlook, PoolOutlook }
import ./part_products { PartProducts }
import ./pool_summary { PoolSummary }
import ./product_table { ProductTable }
import ./summary { Summary }
import ./timeline_chart { TimelineChart }
import ./wording

pub view Findings() {
  <LogStart/>
  if viewing.topic is some(topic) {
    <div class="findings">
      <aside>
        <LookBack/><PartList report={viewing.shown_report} overview={viewing.shown_overview}/>
      </aside>
      match topic {
        :one_product(subject) => <Case
          key={subject}
          subject={subject}
          report={viewing.shown_report}
        />
        :all_products(part) => <PoolCase key={part} part={part} report={viewing.shown_report}/>
      }
    </div>
  } else {
    <Welcome/>
  }
}

view PartList(report: Report, overview: Overview) {
  <nav aria-label="Parts">
    <h2>"Parts, worst first"</h2>
    <ul>
      for listing in overview.listed {
        match listing.topic {
          :one_product(subject) => if report.finding_for(subject) is some(finding) {
            <PartButton
              listing={listing}
              product={subject.product}
              spans={timeline.spans(finding.study.days)}
              calendar={Calendars.of(finding.study, logbook.today).all}
            />
          }
          :all_products(part) => if overview.pools.get(part) is some(pool) {
            <PartButton
              listing={listing}
              product="All products"
              spans={timeline.spans(pool.days)}
              calendar={Calendars.of_pool(pool, logbook.today).all}
            />
          }
        }
      }
    </ul>
  </nav>
}

view Welcome() {
  <section class="panel welcome">
    <h2>
      if logbook.log.calls.is_empty() { "No calls yet" } else { "No calls count yet" }
    </h2>
    <p>
      "Enter how many cartons were packed each day, and log each call for a missing part. The page "
      "traces the calls back to their packing days, and tells you when a run of days stands out."
    </p>
    <div class="row">
      <button class="primary" on.click={screens.show(:packing)}>"Add packing totals"</button>
      <button on.click={screens.show(:calls)}>"Log a call"</button>
    </div>
  </section>
}

view Case(subject: Subject, report: Report) {
  live finding = report.case_for(subject)
  live latest = logbook.latest_report.finding_for(subject)?.study else @finding.study

  <article>
    <Summary finding={@finding}><SharedNotice subject={subject}/></Summary>
    <TimelineChart
      plot={Plot.of(@finding.study, @finding.delay.usual, report.period.last)}
      calendars={Calendars.of(@latest, logbook.today)}
      last_day={report.period.last}
    />
    <Outlook finding={@finding} report={report}/>
    <PartProducts part={subject.part}/>
  </article>
}

view SharedNotice(subject: Subject) {
  live stretches = viewing.shown_overview.shared_stretches_of(subject)
  live dates = locale.list(@stretches.map(((first, last)) => wording.date_span(first, last)))

  if not @stretches.is_empty() {
    <p class="alert danger shared">
      <span>
        "Across all the products that use this part, {@dates} "
        if @stretches.size == 1 {
          "is a likely bad stretch. "
        } else {
          "are likely bad stretches. "
        }
        <button class="link" on.click={viewing.follow(:all_products(subject.part))}>
          "See all products"
        </button>
      </span>
    </p>
  }
}

view PoolCase(part: Str, report: Report) {
  live finding = viewing.shown_overview.case_for(part, report.period)
  live latest = logbook.latest_overview.pools.get(part) else @finding.pool

  <article>
    <PoolSummary finding={@finding}/>
    <TimelineChart
      plot={Plot.of_pool(@finding.pool, report.period)}
      calendars={Calendars.of_pool(@latest, logbook.today)}
      last_day={report.period.last}
    />
    if not @finding.pool.lines.is_empty() {
      <ProductTable finding={@finding}/>
      <PoolOutlook finding={@finding} report={report}/>
    }
    <PartProducts part={part}/>
  </article>
}

view PartButton(listing: Listing, product: Str, spans: [Span], calendar: Calendar) {
  <li>
    <button
      class="plain part verdict-{listing.verdict.name}"
      aria-label="{listing.topic.part()}, {product}"
      aria-pressed={viewing.topic == listing.topic}
      on.click={viewing.choose(listing.topic)}
    >
      <strong>{listing.topic.part()}</strong>
      <span class="to-come">
        if listing.to_come is some(spares) { "{wording.pieces(spares)} to come" }
      </span>
      <small>{product}</small>
      <small class="standing">{wording.standing(listing.verdict)}</small>
      <VerdictStrip spans={spans} calendar={calendar}/>
    </button>
  </li>
}
