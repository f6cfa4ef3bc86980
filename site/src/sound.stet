// A slide whistle and a zap, and the button that turns them off.
import browser
import icons { Icon }
import storage
import ./outing { Activity }

live is_on = storage.slot("sound", true)

// A browser allows sound only after a click or a key press, so this is made when it's first needed.
var audio: AudioContext? = none

pub view SoundButton() {
  <button class="ghost sound" aria-pressed={@is_on.value} on.click={@is_on.set(not @is_on.value)}>
    if @is_on.value { <Icon name={icons.volume_2}/> } else { <Icon name={icons.volume_x}/> }
    <span class="sr-only">"Sound"</span>
  </button>
}

// Call this from a handler, ahead of sounds that will start by themselves.
pub fn wake() {
  if @audio is none and window.supports("AudioContext") { @audio = AudioContext() }
}

pub fn announce(activity: Activity) {
  match activity {
    :climbing => glide(:sine, 330.0, 660.0, activity.seconds)
    :sliding => glide(:sine, 1300.0, 280.0, activity.seconds)
    :landing => glide(:triangle, 190.0, 70.0, 0.16)
    :sparking => glide(:sawtooth, 2400.0, 90.0, 0.2)
    else => {}
  }
}

// Plays a note that slides from one frequency to another.
fn glide(wave: OscillatorType, from: F64, to: F64, seconds: F64) {
  if not @is_on.value { return }
  context = @audio else return
  now = context.current_time
  tone = OscillatorNode(context, type: wave)
  tone.frequency.set_value_at_time(from, now)
  tone.frequency.exponential_ramp_to_value_at_time(to, now + seconds)
  volume = GainNode(context)
  volume.gain.set_value_at_time(0.0, now)
  volume.gain.linear_ramp_to_value_at_time(0.1, now + seconds * 0.2)
  volume.gain.linear_ramp_to_value_at_time(0.0, now + seconds)
  tone.connect(volume)
  volume.connect(context.destination)
  tone.start(now)
  tone.stop(now + seconds)
}
