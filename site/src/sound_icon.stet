import icons { Icon }
import ./rules/sounds { Sound }

pub view SoundIcon(sound: Sound) {
  match sound {
    :thump => <Icon name={icons.drum}/>
    :hum => <Icon name={icons.audio_waveform}/>
    :beeps => <Icon name={icons.siren}/>
    :rumble => <Icon name={icons.activity}/>
    :clatter => <Icon name={icons.cog}/>
    :other => <Icon name={icons.ear}/>
  }
}
