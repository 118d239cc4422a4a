// The key to the floor plan's tokens.
import icons { Icon }
import ../rules/patient { Ward }
import ./token { PrivacyIcon }

pub view Legend() {
  <ul class="legend" aria-label="Key">
    <li><span class="swatch outline round"></span>"Woman"</li>
    <li><span class="swatch outline"></span>"Man"</li>
    for ward in Ward.all {
      <li><span class="swatch" data-ward={ward}></span>{ward.label}</li>
    }
    <li><span class="swatch"></span>"Any ward"</li>
    <li><PrivacyIcon kind={:single}/>"Single"</li>
    <li><PrivacyIcon kind={:isolation}/>"Isolation"</li>
    <li><Icon name={icons.moon}/>"Settled"</li>
    <li><b>"Home"</b>"or"<b class="danger">"Late"</b>"is an expected discharge"</li>
  </ul>
}
