// The classes by which the style sheets color what's off or not set.
import ../rules/allowance { Figure }

pub table tone_of(figure: Figure) -> Literal {
  :meets(_) => ""
  :off(_)   => "off"
  :not_set  => "unset"
}
