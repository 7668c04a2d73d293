// What the page calls things.
import ./move { Fate, Service }

pub fn title(service: Service) -> Text {
  match service.role {
    :website => "Website"
    :www => "Website with www"
    :mail => "Incoming mail"
    :mail_apps => "Mail apps"
    :other => service.name
  }
}

pub table fate_label(fate: Fate) -> Str {
  :moving    => "Moving"
  :staying   => "Staying"
  :elsewhere => "Elsewhere"
  :unused    => "Not used"
}
