// Tells a school's principals by email that their sheet has been accepted or returned. The mail has
// only a link, so figures and reasons stay behind the sign-in.
import error
import json { Json }
import smtp
import server/backend { Tx }
import server/jobs
import server/mail
import ./access { Folder }
import ./account_mail
import ./mail_settings { Mailer }
import ./state { database }

pub type Outcome = accepted | returned

data Notice { school_id: Text, person_id: Text, outcome: Outcome }

Notice is Json { is_saved = true }

data Notices {}

Notices is jobs.Queue {
  name = "decision_notices"
  Value = Notice
}

// The jobs are saved with the decision, so a crash can't come between the two.
pub fn notify(edit tx: Tx, folder: Folder, outcome: Outcome) {
  for person_id in folder.school.principal_ids {
    Notices {}.add(edit tx, folder.id, Notice { school_id: folder.id, person_id, outcome })
  }
}

// Runs until the server stops. account_mail logs what's wrong with the settings, if anything is.
pub fn send_notices() {
  (mailer, site_url) = account_mail.read_settings() catch _ { return }
  Notices {}.run_calls(database, :one_peer, job => send(mailer, site_url, job.value))
}

// If this fails, it's called again later. By then the person may have left the school.
fn send(mailer: Mailer, site_url: Href, notice: Notice) {
  school = database.state().schools.get(notice.school_id) else return
  member = database.members().get(notice.person_id) else return
  if not school.principal_ids.has(member.id) { return }

  address =
    smtp.Address.parse_international(member.name) else fail jobs.give_up(error.other("bad address"))
  link: Href = "{site_url}/sheets/{notice.school_id}"
  news = "The sheet for {school.profile.name} was {notice.outcome.name}"
  message = smtp.Mail {
    sender: smtp.Mailbox { name: "", address: mailer.sender },
    to: [smtp.Mailbox { name: "", address }],
    subject: "Your lottery sheet was {notice.outcome.name}",
    text: "{news}. To see where it stands, open it:\n\n{link}\n",
  }

  with mail.Transport = mailer.relay { jobs.require_sent(mail.try_send("", message)) }
}
