// How the screens word things, so that they all do it alike.
import ../../src/roles { Role }

pub table role(held: Role) -> Str {
  :newcomer     => "No role yet"
  :photographer => "Photographer"
  :editor       => "Editor"
  :manager      => "Manager"
}
