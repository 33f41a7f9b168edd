// Tells a viewer that a host has released their claims. Each stays until it's dismissed.
import ../../src/releases { Notice }
import ./words

pub view ReleaseNotices(notices: List<Notice>) {
  <div class="releases" role="status">
    for notice in notices {
      names = words.names(notice.names)
      <div class="alert warning release">
        <p>
          match notice.reason {
            :by_host
              if notice.names.size
                > 1 => "The host released your claims on {names}, from {notice.title}."
            :by_host => "The host released your claim on {names}, from {notice.title}."
            :sale_ended => "The sale of {notice.title} ended before you got {names}."
          }
          if not notice.kept.is_empty() {
            " The studio keeps the {words.names(notice.kept)} that it was holding for you."
          }
          " You owe nothing for that."
        </p>
        <button class="small" on.click={await Server.releases.dismiss(notice.id)}>"Got it"</button>
      </div>
    }
  </div>
}
