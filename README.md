# Moving Tapes by Hand

An HTTP service that guides an operator through rearranging a laboratory's tapes, one scan at a time.
