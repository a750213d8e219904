// The figures under the controls: how the castles are faring, the count of each liquid, and what
// each bird is up to.
import ./castle { Castle }
import ./flock { Member }
import ./scene { Count }
import ./state

pub view Readout() {
  <div class="readout">
    <div class="castles">
      <ul aria-label="The castles">
        for castle in state.report.castles key castle.flag { <Caption castle={castle}/> }
      </ul>
      <p class="record">"Most waves met by a castle: {state.report.most_waves}"</p>
    </div>
    <dl class="counts">
      <Tally name="Water" tone="water" count={state.report.water}/>
      <Tally name="Oil" tone="oil" count={state.report.oil}/>
    </dl>
    <ul class="flock" aria-label="The sandpipers">
      for member in state.report.members key member.name { <Sandpiper member={member}/> }
    </ul>
  </div>
}

view Caption(castle: Castle) {
  <li>
    <span class="swatch pennant" style.background-color={castle.flag.color}></span>
    <b>"{castle.flag.title} castle"</b>
    <span class="wear">
      "{castle.percent_left()}% left, {castle.waves.with_noun("wave", "waves")}"
    </span>
  </li>
}

view Tally(name: Str, tone: Literal, count: Count) {
  <div class={tone}>
    <dt><span class="swatch"></span>{name}</dt>
    <dd class="total">"{count.total().with_commas()} units"</dd>
    <dd class="detail">
      if count.droplets == 0 {
        "none in droplets"
      } else {
        "{count.in_droplets.with_commas()} in {count.droplets.with_noun("droplet", "droplets")}"
      }
    </dd>
  </div>
}

view Sandpiper(member: Member) {
  <li>
    <span class="swatch" style.background-color={member.name.plumage}></span>
    <b>{member.name.title}</b>
    <span class="activity">{member.bird.activity.name}</span>
    <span class="detail">{member.morsels.with_noun("morsel", "morsels")}</span>
  </li>
}
