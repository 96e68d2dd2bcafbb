{
 "/staff": {
  "staff": [
   {
    "id": "m066476a6a128900f30f4c381e6cd4be1",
    "name": "ada",
    "role": "admin",
    "has_joined": true,
    "disabled": false
   },
   {
    "id": "m066476a6a1b9182b2c2966abf2dc2030",
    "name": "sue",
    "role": "supervisor",
    "has_joined": true,
    "disabled": false
   },
   {
    "id": "m066476a6a268e03d6a10181583f51fd4",
    "name": "amy",
    "role": "caseworker",
    "has_joined": true,
    "disabled": false
   },
   {
    "id": "m066476a6a30520e8b14cd25770e90901",
    "name": "cyd",
    "role": "caseworker",
    "has_joined": true,
    "disabled": false
   },
   {
    "id": "m066476a6a39d78f07e9fded5db79dc75",
    "name": "rob",
    "role": "caseworker",
    "has_joined": true,
    "disabled": false
   }
  ]
 },
 "/cases": {
  "cases": [
   {
    "id": "066476a6a41e606cfe62703017328659",
    "title": "Delayed passport"
   }
  ],
  "next": null
 },
 "/cases/066476a6a41e606cfe62703017328659": {
  "id": "066476a6a41e606cfe62703017328659",
  "title": "Delayed passport",
  "events": [
   {
    "id": "066476a6a42a18e7bf7674efe6ee3549",
    "title": "Denial",
    "earliest": null,
    "latest": null,
    "step": null
   },
   {
    "id": "066476a6a44958b9b32baeedbc5d7ab2",
    "title": "Call",
    "earliest": "2026-04-01",
    "latest": "2026-04-30",
    "step": 1
   }
  ],
  "conflicts": 0
 },
 "/cases/066476a6a41e606cfe62703017328659/statements": {
  "statements": [
   {
    "id": "066476a6a431e86d90b0b117c3f1c84c",
    "text": "“Denial” was in 2026-03.",
    "event": "066476a6a42a18e7bf7674efe6ee3549",
    "when": {
     "type": "during",
     "period": "2026-03"
    },
    "source": "A letter",
    "added": {
     "by": "cyd",
     "at": "2027-01-07T08:30:24.961Z"
    },
    "status": "withdrawn",
    "contradicted": [],
    "decisions": [
     {
      "status": "withdrawn",
      "reason": "The postmark",
      "by": "sue",
      "at": "2027-01-07T08:30:24.965Z"
     }
    ]
   },
   {
    "id": "066476a6a439b8c31acf056c25e86620",
    "text": "“Denial” was in 2026-04.",
    "event": "066476a6a42a18e7bf7674efe6ee3549",
    "when": {
     "type": "during",
     "period": "2026-04"
    },
    "source": "A letter",
    "added": {
     "by": "amy",
     "at": "2027-01-07T08:30:24.963Z"
    },
    "status": "withdrawn",
    "contradicted": [
     "066476a6a431e86d90b0b117c3f1c84c"
    ],
    "decisions": [
     {
      "status": "accepted",
      "reason": "The postmark",
      "by": "sue",
      "at": "2027-01-07T08:30:24.965Z"
     },
     {
      "status": "withdrawn",
      "reason": "I misread it",
      "by": "amy",
      "at": "2027-01-07T08:30:24.976Z"
     }
    ]
   },
   {
    "id": "066476a6a451285ce37828a4a1833d83",
    "text": "“Call” was in 2026-03.",
    "event": "066476a6a44958b9b32baeedbc5d7ab2",
    "when": {
     "type": "during",
     "period": "2026-03"
    },
    "source": "A letter",
    "added": {
     "by": "cyd",
     "at": "2027-01-07T08:30:24.969Z"
    },
    "status": "withdrawn",
    "contradicted": [],
    "decisions": [
     {
      "status": "withdrawn",
      "reason": "The postmark",
      "by": "sue",
      "at": "2027-01-07T08:30:24.974Z"
     }
    ]
   },
   {
    "id": "066476a6a458f88e2bbfef8fc260b201",
    "text": "“Call” was in 2026-04.",
    "event": "066476a6a44958b9b32baeedbc5d7ab2",
    "when": {
     "type": "during",
     "period": "2026-04"
    },
    "source": "A letter",
    "added": {
     "by": "amy",
     "at": "2027-01-07T08:30:24.971Z"
    },
    "status": "accepted",
    "contradicted": [
     "066476a6a451285ce37828a4a1833d83"
    ],
    "decisions": [
     {
      "status": "accepted",
      "reason": "The postmark",
      "by": "sue",
      "at": "2027-01-07T08:30:24.974Z"
     }
    ]
   }
  ],
  "next": null
 },
 "/cases/066476a6a41e606cfe62703017328659/conflicts": {
  "conflicts": [],
  "next": null
 }
}
