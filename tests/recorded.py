"""Prints the results that repeatable.tests has for its larger draws.

It's written from README.md's "How each draw is made", and shares nothing with the package.
"""
import hashlib
import itertools


class Supply:
    """The bits of SHA-256("LABEL 0"), then those of SHA-256("LABEL 1"), and so on."""

    def __init__(self, label):
        blocks = (hashlib.sha256(f"{label} {i}".encode()).digest() for i in itertools.count())
        self.bits = (int(digit) for block in blocks for byte in block for digit in f"{byte:08b}")
        self.used = 0

    def pick(self, n):
        x = t = 0
        while x >= n * (2**t // n):
            x, t = 2 * x + next(self.bits), t + 1
        self.used += t
        return x % n

    def order(self, n, must_move):
        items, i = list(range(n)), 0
        while i < n:
            other = i + self.pick(n - i)
            items[i], items[other] = items[other], items[i]
            items, i = (list(range(n)), 0) if must_move and items[i] == i else (items, i + 1)
        return items

    def shuffle(self, n):
        return self.order(n, must_move=False)

    def derange(self, n):
        return self.order(n, must_move=True)

    def subset(self, n, k):
        if k > n - k:
            return sorted(set(range(n)) - set(self.subset(n, n - k)))
        taken = set()
        for j in range(n - k, n):
            position = self.pick(j + 1)
            taken.add(j if position in taken else position)
        return sorted(taken)


class Pool:
    """The row is written out at its front, and elsewhere only where it has changed."""

    def __init__(self, size):
        self.front, self.start, self.size, self.changed = [], 0, size, {}

    def left(self):
        return len(self.front) + self.size - self.start

    def remove(self, place):
        if not self.front:
            self.front.append(self.changed.pop(self.start, self.start))
            self.start += 1
        if place < len(self.front):
            self.front[0], self.front[place] = self.front[place], self.front[0]
        else:
            at = self.start + place - len(self.front)
            self.front[0], self.changed[at] = self.changed.get(at, at), self.front[0]
        return self.front.pop(0)

    def draw(self, supply, count):
        return [self.remove(supply.pick(self.left())) for _ in range(count)]

    def put_back(self, positions):
        self.front[:0] = reversed(positions)


def digest(numbers):
    return hashlib.sha256(" ".join(map(str, numbers)).encode()).hexdigest()[:16]


deck = Supply("deck")
for draw in deck.shuffle, deck.derange, deck.derange:
    print(draw.__name__, draw(52), deck.used)

orders = Supply("orders")
for draw in orders.shuffle, orders.derange:
    for n in 312, 1000, 70_000:
        print(draw.__name__, n, digest(draw(n)), orders.used)

samples = Supply("samples")
for n, k in (10**6, 500), (2**63 - 1, 300), (600, 300), (601, 301), (1000, 900), (200_000, 70_000):
    print("subset", n, k, digest(samples.subset(n, k)), samples.used)

pools = Supply("pools")
for n in 1000, 12_000, 2**63 - 1:
    pool = Pool(n)
    first = pool.draw(pools, 600)
    pool.put_back(first[:300])
    print("pool", n, digest(first + pool.draw(pools, 700)), pools.used)
