import icons { Icon }
import ./sound

pub view MuteButton() {
  <button
    class="icon round mute"
    aria-label="Mute"
    aria-pressed={sound.is_muted}
    on.click={sound.toggle()}
  >
    <Icon name={if sound.is_muted { icons.volume_x } else { icons.volume_2 }}/>
  </button>
}
