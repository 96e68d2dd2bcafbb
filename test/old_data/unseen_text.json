{
 "/cases": {
  "cases": [
   {
    "id": "066465024133f0e40e63c60ebd779994",
    "title": "\u200b"
   }
  ],
  "next": null
 },
 "/staff": {
  "staff": [
   {
    "id": "m066465024070a0e4bb1797fe0463992d",
    "name": "ada",
    "role": "admin",
    "has_joined": true,
    "disabled": false
   },
   {
    "id": "m0664650240d2483614dce7816743ad07",
    "name": "bob",
    "role": "caseworker",
    "has_joined": true,
    "disabled": false
   }
  ]
 },
 "/cases/066465024133f0e40e63c60ebd779994": {
  "id": "066465024133f0e40e63c60ebd779994",
  "title": "\u200b",
  "events": [
   {
    "id": "066465024137d85e514274045cc82ed9",
    "title": "\u200b",
    "earliest": "2026-03-01",
    "latest": "2026-03-31"
   }
  ],
  "conflicts": 0
 },
 "/cases/066465024133f0e40e63c60ebd779994/events/066465024137d85e514274045cc82ed9": {
  "id": "066465024137d85e514274045cc82ed9",
  "title": "\u200b",
  "renamings": [],
  "earliest": "2026-03-01",
  "latest": "2026-03-31",
  "earliest_because": [
   {
    "id": "06646502413bc0ebb0dfe7844abf9b96",
    "text": "\u201c\u200b\u201d was in 2026-03.",
    "event": "066465024137d85e514274045cc82ed9",
    "when": {
     "type": "during",
     "period": "2026-03"
    },
    "source": "\u200b",
    "added": {
     "by": "bob",
     "at": "2027-01-06T11:27:32.568Z"
    },
    "status": "accepted",
    "contradicted": [],
    "decisions": []
   }
  ],
  "latest_because": [
   {
    "id": "06646502413bc0ebb0dfe7844abf9b96",
    "text": "\u201c\u200b\u201d was in 2026-03.",
    "event": "066465024137d85e514274045cc82ed9",
    "when": {
     "type": "during",
     "period": "2026-03"
    },
    "source": "\u200b",
    "added": {
     "by": "bob",
     "at": "2027-01-06T11:27:32.568Z"
    },
    "status": "accepted",
    "contradicted": [],
    "decisions": []
   }
  ]
 },
 "/cases/066465024133f0e40e63c60ebd779994/statements": {
  "statements": [
   {
    "id": "06646502413bc0ebb0dfe7844abf9b96",
    "text": "\u201c\u200b\u201d was in 2026-03.",
    "event": "066465024137d85e514274045cc82ed9",
    "when": {
     "type": "during",
     "period": "2026-03"
    },
    "source": "\u200b",
    "added": {
     "by": "bob",
     "at": "2027-01-06T11:27:32.568Z"
    },
    "status": "accepted",
    "contradicted": [],
    "decisions": []
   },
   {
    "id": "06646502413fa89a78e65d9a6afea9f9",
    "text": "\u201c\u200b\u201d was in 2026-04.",
    "event": "066465024137d85e514274045cc82ed9",
    "when": {
     "type": "during",
     "period": "2026-04"
    },
    "source": "\u200b",
    "added": {
     "by": "bob",
     "at": "2027-01-06T11:27:32.569Z"
    },
    "status": "dismissed",
    "contradicted": [
     "06646502413bc0ebb0dfe7844abf9b96"
    ],
    "decisions": [
     {
      "status": "dismissed",
      "reason": "\u200b",
      "by": "ada",
      "at": "2027-01-06T11:27:32.570Z"
     }
    ]
   }
  ],
  "next": null
 }
}
