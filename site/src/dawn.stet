// The report on a night, once its last spore is down.
import ./hindsight_chart { HindsightChart }
import ./rules/census { Census }
import ./rules/journey { Journey }
import ./rules/meadow { Ground }
import ./rules/rival { Rival }
import ./sentence { Sentence }
import ./words

pub view DawnReport(journey: Journey, rival: Rival) {
  live counts = Census.of(journey.meadow, journey.tonight.landed())

  <section class="dawn" aria-label="The night's report">
    <div role="status">
      <h2><Sentence text={words.outcome(journey)}/></h2>
      <p class="landed">"{@counts.total().with_noun("spore", "spores")} landed"</p>
      <p class="lead"><Sentence text={words.standing(journey, rival)}/></p>
      <dl>
        for ground in Ground.all {
          <div class={ground.name}><dt>{ground.label}</dt><dd>"{@counts.on(ground)}"</dd></div>
        }
      </dl>
    </div>
    <HindsightChart meadow={journey.meadow} night={journey.tonight}/>
  </section>
}
