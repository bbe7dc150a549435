// The clauses that broke a deal or ended off the ladder.
import icons { Icon }
import ../../share/endings { bending_order }
import ../../src/funnels { Funnel }
import ../../src/periods { Period }

pub view BendOrLose(funnels: List<Funnel>, period: Period) {
  live listed = bending_order(funnels.map(it => it.endings)).map(at => funnels[at])

  <section>
    <header>
      <hgroup>
        <h2>"Where we bend or lose"</h2>
        <p>"The clauses that broke a deal, or ended off the ladder."</p>
      </hgroup>
    </header>
    if @listed.is_empty() {
      <p class="status success">"No clause broke a deal or ended off the ladder."</p>
    } else {
      <ol class="bends">
        for funnel in @listed { <Bend funnel={funnel} period={period}/> }
      </ol>
    }
  </section>
}

view Bend(funnel: Funnel, period: Period) {
  <li>
    <a class="quiet" href="/clauses/{funnel.clause_id}?period={period.name}">
      <b>{funnel.details.name}</b>
      <span class.danger={funnel.endings.broke_deal > 0}>
        " Broke {funnel.endings.broke_deal.with_noun("deal", "deals")}"
      </span>
      <span>" {funnel.endings.off_ladder.with_commas()} off the ladder"</span>
      <Icon name={icons.chevron_right}/>
    </a>
  </li>
}
