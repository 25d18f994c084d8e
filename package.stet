stet 56 sha384:658c0ceddce032c2ec93ad0d6c2df790ca35b82e3f3ce2910de0543e517042ed50e513aa28f6096ac7d51be6bb79e9c1

// The sites that the page may load from or send to. It checks each address against this as it runs (stet doc NEEDS, Pages).
limits site
  may connect to self

  // A sprig is only ever eaten by a stomach, which gets it from the ledger.
  only site/src/rules/stomach may use site/src/rules/ledger.Ledger.graze, site/src/rules/ledger.Ledger.eat_hay
  only site/src/rules/stomach may use site/src/rules/ledger.Ledger.eat_oldest_hay

  // A sprig is only ever picked by a pika, whose step has to prove that it's the right one.
  only site/src/life/pika may use site/src/rules/ledger.Ledger.pick

  // A pika only eats another den's hay when the world is ordered to feed it.
  only site/src/life/pika may use site/src/rules/stomach.Stomach.eat_fill
  only site/src/life/world may use site/src/life/pika.Pika.feed

ui site/
