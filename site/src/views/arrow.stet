import icons { Icon }
import ../rules/charm { Syllable }

// Shows which way a syllable sends its copy.
pub view Arrow(syllable: Syllable) { <Icon name={arrow_for(syllable)}/> }

table arrow_for(syllable: Syllable) -> icons.Drawing {
  :fizz  => icons.arrow_up_left
  :noo   => icons.arrow_up
  :pip   => icons.arrow_up_right
  :wad   => icons.arrow_left
  :quack => icons.circle_dot
  :eek   => icons.arrow_right
  :glub  => icons.arrow_down_left
  :sop   => icons.arrow_down
  :dab   => icons.arrow_down_right
}
