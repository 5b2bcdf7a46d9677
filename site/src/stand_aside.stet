// What a lead who is in the standings gets, in place of the controls that could change them.
import icons { Icon }

pub view StandAside(job: Str) {
  <p class="alert stand-aside">
    <Icon name={icons.scale}/>
    <span>"You're in this season's standings, so another lead has to {job}."</span>
  </p>
}
