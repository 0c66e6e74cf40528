From ann@acme.example Wed Jan  6 09:00:00 2027
From: Ann Lee <ann@acme.example>
Reply-To: Ann Lee <ann.lee@freemail.example>
To: payments@acme.example
Subject: Supplier payment

Reply to me here, and I'll send the account number.

From billing@papermil.example Wed Jan  6 10:00:00 2027
From: Billing <billing@papermil.example>
To: payments@acme.example
Subject: Invoice 115

Please pay the attached invoice.

From MAILER-DAEMON Wed Jan  6 11:00:00 2027
From: MAILER-DAEMON
To: payments@acme.example
Subject: Returned mail

Your message couldn't be delivered.

