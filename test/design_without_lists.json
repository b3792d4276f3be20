{
  "greeting": {
    "words": "Thank you for calling Northwind Mobile. Please choose from these options.",
    "length": 90
  },
  "reserved": [
    {
      "digit": 9,
      "prompt": {
        "words": "To hear these options again",
        "length": 30
      }
    },
    {
      "digit": 0,
      "prompt": {
        "words": "To speak to an agent",
        "length": 25
      }
    }
  ],
  "choices": [
    {
      "level": 1,
      "name": "new customers",
      "prompt": {
        "words": "To join Northwind Mobile and hear about our latest offers",
        "length": 75
      },
      "calls": 2100
    },
    {
      "level": 1,
      "name": "upgrades",
      "prompt": {
        "words": "To upgrade your phone or add a line",
        "length": 50
      },
      "calls": 3400
    },
    {
      "level": 1,
      "name": "business accounts",
      "prompt": {
        "words": "For business accounts",
        "length": 40
      },
      "calls": 600
    },
    {
      "level": 1,
      "name": "billing",
      "prompt": {
        "words": "For billing and payments",
        "length": 35
      }
    },
    {
      "level": 2,
      "name": "paper bills",
      "prompt": {
        "words": "To ask for a paper copy of a bill",
        "length": 45
      },
      "calls": 250
    },
    {
      "level": 2,
      "name": "bill questions",
      "prompt": {
        "words": "For a question about your bill",
        "length": 40
      },
      "calls": 7200
    },
    {
      "level": 2,
      "name": "refunds",
      "prompt": {
        "words": "For refunds",
        "length": 25
      },
      "calls": 900
    },
    {
      "level": 2,
      "name": "paying a bill",
      "prompt": {
        "words": "To pay a bill",
        "length": 25
      },
      "calls": 15800
    },
    {
      "level": 1,
      "name": "technical support",
      "prompt": {
        "words": "For technical support",
        "length": 30
      }
    },
    {
      "level": 2,
      "name": "voicemail",
      "prompt": {
        "words": "For help with voicemail",
        "length": 35
      },
      "calls": 700
    },
    {
      "level": 2,
      "name": "travel",
      "prompt": {
        "words": "If you're traveling abroad",
        "length": 40
      }
    },
    {
      "level": 3,
      "name": "roaming passes",
      "prompt": {
        "words": "To buy a roaming pass",
        "length": 35
      },
      "calls": 1300
    },
    {
      "level": 3,
      "name": "no signal abroad",
      "prompt": {
        "words": "If you have no signal abroad",
        "length": 40
      },
      "calls": 450
    },
    {
      "level": 2,
      "name": "no signal",
      "prompt": {
        "words": "If you have no signal",
        "length": 35
      },
      "calls": 9400
    },
    {
      "level": 1,
      "name": "store hours",
      "prompt": {
        "words": "For store locations and hours",
        "length": 45
      },
      "calls": 1100
    },
    {
      "level": 1,
      "name": "lost phones",
      "prompt": {
        "words": "If your phone is lost or stolen",
        "length": 40
      },
      "calls": 4800
    }
  ],
  "recorded": [
    "Thank you for calling Northwind Mobile. Please choose from these options.",
    "To hear these options again, press 9.",
    "To speak to an agent, press 0.",
    "To join Northwind Mobile and hear about our latest offers, press 1.",
    "To upgrade your phone or add a line, press 2.",
    "For business accounts, press 3.",
    "For billing and payments, press 4.",
    "For technical support, press 5.",
    "For store locations and hours, press 6.",
    "If your phone is lost or stolen, press 7.",
    "To ask for a paper copy of a bill, press 1.",
    "For a question about your bill, press 2.",
    "For refunds, press 3.",
    "To pay a bill, press 4.",
    "For help with voicemail, press 1.",
    "If you're traveling abroad, press 2.",
    "If you have no signal, press 3.",
    "To buy a roaming pass, press 1.",
    "If you have no signal abroad, press 2."
  ],
  "ordered": [],
  "memory": {
    "reasons": {
      "new customers": {
        "words": "To join Northwind Mobile and hear about our latest offers",
        "length": 75
      },
      "upgrades": {
        "words": "To upgrade your phone or add a line",
        "length": 50
      },
      "business accounts": {
        "words": "For business accounts",
        "length": 40
      },
      "paper bills": {
        "words": "To ask for a paper copy of a bill",
        "length": 45
      },
      "bill questions": {
        "words": "For a question about your bill",
        "length": 40
      },
      "refunds": {
        "words": "For refunds",
        "length": 25
      },
      "paying a bill": {
        "words": "To pay a bill",
        "length": 25
      },
      "voicemail": {
        "words": "For help with voicemail",
        "length": 35
      },
      "roaming passes": {
        "words": "To buy a roaming pass",
        "length": 35
      },
      "no signal abroad": {
        "words": "If you have no signal abroad",
        "length": 40
      },
      "no signal": {
        "words": "If you have no signal",
        "length": 35
      },
      "store hours": {
        "words": "For store locations and hours",
        "length": 45
      },
      "lost phones": {
        "words": "If your phone is lost or stolen",
        "length": 40
      }
    },
    "submenus": {
      "billing": {
        "words": "For billing and payments",
        "length": 35
      },
      "technical support": {
        "words": "For technical support",
        "length": 30
      },
      "travel": {
        "words": "If you're traveling abroad",
        "length": 40
      }
    }
  }
}
