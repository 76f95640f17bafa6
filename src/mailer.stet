// Sends mail through the employer's relay.
import error
import settings
import smtp
import server/jobs
import server/mail

pub type Mailer { relay: mail.Relay, sender: smtp.Address }

pub fn from_settings() -> Mailer {
  sender = settings.parsed("MAIL_FROM", text => smtp.Address.parse(text), "an email address")
    else fail settings.invalid("MAIL_FROM", "it isn't set")
  Mailer { relay: mail.relay("SMTP"), sender }
}

// Makes one try. Call it from a job, which tries again if it fails.
pub fn Mailer.send(self, to: Str, subject: Str, text: Str) {
  @send_if(to, subject, text, () => true)
}

// The same, but the try fails unless `is_still_true` says so just before the relay takes the mail.
pub fn Mailer.send_if(self, to: Str, subject: Str, text: Str, is_still_true: fn() -> Bool) {
  address = smtp.Address.parse_international(to) else fail jobs.give_up(error.other("bad address"))
  message = smtp.Mail {
    sender: smtp.Mailbox { name: "Carpool", address: @sender },
    to: [smtp.Mailbox { name: "", address }],
    subject,
    text,
  }

  jobs.require_sent(mail.try_send_smtp_if(@relay, "", message, confirm: () => is_still_true()))
}
