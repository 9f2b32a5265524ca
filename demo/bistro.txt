# A bistro where four dishes lean on one pot of stock.
closes: 22:30

ingredient bones:     have 8 kg,   costs 3.50 per 1 kg
ingredient onions:    have 9 kg,   costs 1.20 per 1 kg
ingredient butter:    have 2 kg,   costs 2.40 per 250 g
ingredient red wine:  have 3 l,    costs 6.00 per 750 ml
ingredient rice:      have 4 kg,   costs 4.20 per 1 kg
ingredient mushrooms: have 4.5 kg, costs 14.00 per 1 kg
ingredient gruyère:   have 2.5 kg, costs 22.00 per 1 kg
ingredient potatoes:  have 15 kg,  costs 1.10 per 1 kg
ingredient steaks:    have 30,     costs 9.50 per 1
ingredient ribs:      have 24,     costs 6.80 per 1
ingredient sole:      have 9,      costs 11.00 per 1
ingredient chocolate: have 1 kg,   costs 16.00 per 1 kg
ingredient eggs:      have 30,     costs 3.60 per 12

# A batch is made ahead, and has stock of its own. With a time, it's followed as it cooks.
batch stock: have 9 l, makes 6 l, takes 45 min
  bones: 4 kg
  onions: 500 g

batch demi-glace: have 1.5 l, makes 1 l, takes 30 min
  stock: 3 l
  red wine: 750 ml

batch mousse: have 1.8 kg, makes 1.2 kg, takes 60 min
  chocolate: 400 g
  eggs: 12
  butter: 100 g

# A part is cooked to order. Its recipe is for one serving.
part jus
  demi-glace: 30 ml
  stock: 50 ml

part pan sauce
  jus: 1
  red wine: 30 ml
  butter: 15 g

dish Onion soup: price 9.00
  stock: 350 ml
  onions: 200 g
  gruyère: 40 g

dish Mushroom risotto: price 21.00
  stock: 300 ml
  rice: 90 g
  mushrooms: 120 g
  gruyère: 20 g
  butter: 20 g

dish Braised short rib: price 29.00
  ribs: 1
  stock: 150 ml
  jus: 1
  potatoes: 200 g

dish Steak frites: price 32.00
  steaks: 1
  pan sauce: 1
  potatoes: 300 g

dish Sole meunière: price 30.00
  sole: 1
  butter: 50 g

dish Chocolate mousse: price 8.50
  mousse: 120 g
