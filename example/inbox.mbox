From ann@acme.example Tue Jan  5 09:00:00 2027
From: Ann Lee <ann@acme.example>
To: payments@acme.example
Date: Tue, 5 Jan 2027 09:00:00 +0000
Subject: January payroll

The figures are in the usual place.

From ceo.office@freemail.example Tue Jan  5 10:00:00 2027
From: ANN  LEE <ceo.office@freemail.example>
To: payments@acme.example
Date: Tue, 5 Jan 2027 10:00:00 +0000
Subject: Urgent transfer

Are you at your desk? I need a payment made today.

From ann.lee@home.example Tue Jan  5 11:00:00 2027
From: Ann Lee <ann.lee@home.example>
To: payments@acme.example
Date: Tue, 5 Jan 2027 11:00:00 +0000
Subject: Working from home

Call me if you need me.

From billing@papermi11.example Tue Jan  5 12:00:00 2027
From: Accounts <billing@papermi11.example>
To: payments@acme.example
Date: Tue, 5 Jan 2027 12:00:00 +0000
Subject: Invoice 114

Please pay the attached invoice.

From jose@xn--ppermill-16g.example Tue Jan  5 13:00:00 2027
From: =?utf-8?Q?Jos=C3=A9_Ortiz?= <jose@xn--ppermill-16g.example>
To: payments@acme.example
Date: Tue, 5 Jan 2027 13:00:00 +0000
Subject: Our new bank details

>From now on, please pay into our new account.

From news@town.example Tue Jan  5 14:00:00 2027
From: Town News <news@town.example>
To: payments@acme.example
Date: Tue, 5 Jan 2027 14:00:00 +0000
Subject: This week

The library has new opening hours.

