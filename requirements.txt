# files: legacy/framemap.py
